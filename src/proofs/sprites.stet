// Painting one caption after another paints each byte once, because their places never meet.

part of sprites

// The captions on this frame have been painted, except for those that are `waiting`.
spec fn is_partly_painted(
  scene: Scene,
  waiting: SpecMap<Int, Tiles>,
  plane: [u8],
  original: [u8],
  grid: Grid,
) -> Bool {
  opaque

  plane.size == original.size
    and (every at in 0..plane.size, index in 0..scene.captions.size {
      if scene.owns(index, grid, at) and not waiting.has(index) {
        plane[at] == scene.painted(index, grid, at, original[at])
      }
    })
    and every at in 0..plane.size {
      plane[at] == original[at] or any index in 0..scene.captions.size {
        scene.owns(index, grid, at) and not waiting.has(index)
      }
    }
}

proof fn paints_one_more(
  scene: Scene,
  index: Int,
  tiles: Tiles,
  waiting: SpecMap<Int, Tiles>,
  plane: [u8],
  earlier: [u8],
  original: [u8],
  grid: Grid,
) {
  require are_apart(scene.captions), plane.size <= 1 << 56, waiting.has(index)
  require every caption in scene.captions {
    scene.is_on(caption) == caption.frames.has(scene.frame)
  }

  require are_tiles_of(tiles, index, scene.captions, scene.lines, scene.stencils),
    scene.is_on(scene.captions[index])
  require is_partly_painted(scene, waiting, earlier, original, grid),
    tiles.has_painted(plane, earlier, grid)
  claim is_partly_painted(scene, waiting.without(index), plane, original, grid)

  prove every at in 0..plane.size, other in 0..scene.captions.size {
    if scene.owns(index, grid, at) and scene.owns(other, grid, at) { other == index }
  }
}

proof fn paints_all(scene: Scene, plane: [u8], original: [u8], grid: Grid) {
  require is_partly_painted(scene, SpecMap<Int, Tiles>(), plane, original, grid)
  claim scene.is_painted(plane, original, grid)
}
