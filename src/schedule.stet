// Turns times into frame numbers.

const micros_per_second = 1_000_000

// So many frames in so many seconds, such as 25 in 1, or 30,000 in 1,001. Times are counted in
// microseconds, so frames can't be closer together than that.
pub data FrameRate { frames: u32, seconds: u32 = 1 }
  where 1 <= frames <= Int(seconds) * micros_per_second

// The frames from `first` up to, but not including, `end`.
pub data Frames { first: Int, end: Int }

pub fn Frames.has(self, frame: Int) -> Bool { @first <= frame < @end }

pub fn Frames.is_empty(self) -> Bool { @end <= @first }

// Frame n is shown n * seconds / frames after the recording begins.
spec fn is_shown_before(frame: Int, time: Duration, rate: FrameRate) -> Bool {
  frame * rate.seconds * 1_000_000 < time.micros() * rate.frames
}

// The frame is shown at or after `start`, and before `end`.
pub spec fn is_shown_between(frame: Int, start: Duration, end: Duration, rate: FrameRate) -> Bool {
  frame >= 0 and not is_shown_before(frame, start, rate) and is_shown_before(frame, end, rate)
}

internal fn FrameRate.frames_between(self, start: Duration, end: Duration) -> Frames {
  claim never panics
  claim result.is_empty() or is_shown_between(result.first, start, end, self)
  claim every frame: Int {
    result.has(frame) == is_shown_between(frame, start, end, self)
  }

  Frames { first: @count_before(start), end: @count_before(end) }
}

// Counts the frames that are shown before `time`. This is exact, so captions don't drift in a long
// recording at a rate such as 29.97.
fn FrameRate.count_before(self, time: Duration) -> Int {
  claim result >= 0
  claim every frame: Int {
    if frame >= 0 { (frame < result) == is_shown_before(frame, time, self) }
  }

  if time <= 0s { return 0 }
  period = i128(@seconds) * micros_per_second
  Int((i128(time.micros()) * i128(@frames) + period - 1) / period)
}
