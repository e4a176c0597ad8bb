// Draws a mask with `#` for solid pixels, and `.` for clear ones.
pub fn drawn(rows: [Str]) -> Mask {
  coverage = rows.flat_map(row => row.bytes.map(pixel => if pixel == '#' { u8(255) } else { 0 }))
  Mask { width: rows[0].size, height: rows.size, coverage }
}

test "an outline is round, and has the diagonal neighbors" {
  dot = drawn(["#"])
  expect dot.outlined(0) == dot
  expect dot.outlined(1) == drawn(["###", "###", "###"])
  expect dot.outlined(2) == drawn([".###.", "#####", "#####", "#####", ".###."])
}

test "a soft pixel gets a soft outline, which doesn't thin a solid one" {
  soft = Mask { width: 2, height: 1, coverage: [255, 60] }
  expect soft.outlined(1).row(0) == [255, 255, 255, 60]
}

test "adding a shape erases nothing" {
  var mask = drawn(["#..", ".#.", "..."])
  mask.add(drawn([".#", "#."]), 1, 1)
  expect mask == drawn(["#..", ".##", ".#."])
}

test "enlarging repeats pixels" {
  expect drawn(["#.", ".#"]).enlarged(2) == drawn(["##..", "##..", "..##", "..##"])
}
