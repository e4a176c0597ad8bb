const pal = FrameRate { frames: 25 }
const ntsc = FrameRate { frames: 30_000, seconds: 1001 }

test "a range has the frame at its start, and not the one at its end" {
  expect pal.frames_between(1s, 2s) == Frames { first: 25, end: 50 }
  expect pal.frames_between(1s + 1us, 2s + 1us) == Frames { first: 26, end: 51 }
  expect pal.frames_between(1s - 1us, 2s - 1us) == Frames { first: 25, end: 50 }
}

test "a fractional rate doesn't drift" {
  expect ntsc.frames_between(10_010s, 3h) == Frames { first: 300_000, end: 323_677 }
}

test "a range may begin before the recording, and may end at the latest time there is" {
  frames = ntsc.frames_between(-5s, (1 << 60) * 1us)
  expect frames == Frames { first: 0, end: 34_553_092_046_160 }
}

test "some ranges have no frames" {
  expect pal.frames_between(1ms, 40ms).is_empty()
  expect pal.frames_between(1s, 1s).is_empty()
  expect pal.frames_between(2s, 1s).is_empty()
  expect pal.frames_between(-2s, 0s).is_empty()
}
