test "three voices stack up, and Nora's second line takes the place of her first" {
  var track = captions.plan(script(), captions.read_bdf(font_file), video)
  tops = List.filled_by(4, line => track.position(line)?.top)
  expect tops == [484, 400, 352, 484]

  stage = empty_stage()
  var frame = copy stage
  track.paint_i420(60, edit frame)
  expect frame != stage and frame[..352 * video.width] == stage[..352 * video.width]
}
