import ./mask { drawn }
import ./stamp { Stamp }

const ink = Ink { letter: 200, outline: 0 }

test "a block is covered as much as its pixels are" {
  var band = Band(10)
  band.add(Stamp(drawn(["..#.#.####", "....#.#.##"]), 1, 0), 0, 0)
  (upper, lower) = (band.lift(0, 0), band.lift(0, 1))
  expect averages(upper.letters, lower.letters)[..5] == [0, 64, 128, 191, 255]
}

test "only the tiles that have something in them are kept" {
  var band = Band(192), tiles = Tiles(Inks { y: ink, u: ink, v: ink }, 640, true, 0)
  dot = Stamp(drawn(["#"]), 1, 0)
  band.add(dot, 63, 1)
  band.add(dot, 128, 4)
  tiles.add(edit band, 64, 10, 6, [0, 64, 128])
  expect tiles.corners == [Corner { across: 32, down: 5 }, Corner { across: 96, down: 7 }]
}
