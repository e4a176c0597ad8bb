// Finds the cues in an SRT or WebVTT file. A file that's malformed is refused whole, since a guess
// at where a cue ends could lose its words, or give them another cue's times.

pub type Fault = bad_utf8 | bad_time_line | stray_arrow | no_time_line

// `line_number` counts from 1.
pub data BadSubtitles { line_number: Int, fault: Fault }

BadSubtitles is Shown {
  fn text(self) -> Text {
    why = match @fault {
      :bad_utf8 => "it isn't UTF-8"
      :bad_time_line => "expected times like 00:01:02,500 --> 00:01:04,000"
      :stray_arrow => "only a cue's time line may have -->, and a cue needs a blank line before it"
      :no_time_line => "the block that starts here has no time line in its first two lines"
    }

    "line {@line_number} of the file: {why}"
  }
}

// `line_number` is that of its time line. The rows still have their tags.
pub data Cue { line_number: Int, start: Duration, end: Duration, rows: List<Text> = [] }

pub const spacing = ascii_set(" \t")

// What one of the file's lines is.
type Role = blank | skipped | label | times | row

pub fn lines_of(file: [u8]) -> List<List<u8>> {
  body = file.strip_prefix("\u{feff}") else file
  body.replace("\r\n", "\n").replace("\r", "\n").split('\n').map(line => line.list())
}

// The cue has its time line's times, and its rows are the lines after that, with no other cue's
// among them.
pub spec fn Cue.is_written_in(self, lines: [List<u8>]) -> Bool {
  1 <= @line_number <= lines.size - @rows.size
    and time_range(lines[@line_number - 1]) == (@start, @end)
    and every index, row in @rows {
      line = lines[@line_number + index]
      row.bytes == line and not is_blank(line) and not has_arrow(line)
    }
}

// The line with this index is in one of the cues, or is of a kind that has no cue's words.
pub spec fn is_accounted_for(index: Int, cues: [Cue], lines: [List<u8>]) -> Bool {
  require 0 <= index < lines.size

  if has_arrow(lines[index]) { return cues.any(cue => cue.line_number == index + 1) }
  cues.any(cue => cue.line_number <= index < cue.line_number + cue.rows.size)
    or is_blank(lines[index])
    or is_label(index, lines)
    or is_skipped(index, lines)
}

spec fn starts_block(index: Int, lines: [List<u8>]) -> Bool {
  index == 0 or (lines.get(index - 1) is some(previous) and is_blank(previous))
}

spec fn is_label(index: Int, lines: [List<u8>]) -> Bool {
  starts_block(index, lines) and lines.get(index + 1) is some(next) and has_arrow(next)
}

// It's in a WebVTT file's first block, or in a NOTE, a STYLE or a REGION.
spec fn is_skipped(index: Int, lines: [List<u8>]) -> Bool {
  decreases index

  if not 0 <= index < lines.size { return false }
  if starts_block(index, lines) {
    starts_skipped_block(index, lines)
  } else {
    is_skipped(index - 1, lines)
  }
}

pub fn read_cues(lines: [List<u8>]) -> List<Cue> fails BadSubtitles {
  claim if succeeds {
    every cue in result { cue.is_written_in(lines) }
  }

  claim if succeeds {
    every index in 0..lines.size { is_accounted_for(index, result, lines) }
  }

  var cues = List<Cue>(), role: Role = :blank
  for index, bytes in lines {
    invariant every cue in cues { cue.is_written_in(lines) }
    invariant every done in 0..index { is_accounted_for(done, cues, lines) }
    invariant (role is :blank) == starts_block(index, lines)
    invariant if role is :skipped { is_skipped(index - 1, lines) }
    invariant if role is :label { is_label(index - 1, lines) }
    invariant if role is :times | :row {
      cues.last() is some(cue) and cue.line_number + cue.rows.size == index
    }

    line_number = index + 1
    line = bytes.utf8() else fail BadSubtitles { line_number, fault: :bad_utf8 }
    role = role_after(role, index, lines)
      else fail BadSubtitles { line_number, fault: :no_time_line }
    if role is :times {
      (start, end) = time_range(line) else fail BadSubtitles { line_number, fault: :bad_time_line }
      cues.push(Cue { line_number, start, end })
    } else if has_arrow(line) {
      fail BadSubtitles { line_number, fault: :stray_arrow }
    } else if role is :row {
      cues[cues.size - 1].rows.push(line)
    }
  }

  cues
}

// Returns none if the line starts a block that's neither a cue nor one to skip.
fn role_after(previous: Role, index: Size, lines: [List<u8>]) -> Role? {
  if is_blank(lines[index]) { return :blank }
  match previous {
    :skipped => :skipped
    :label => :times
    :times | :row => :row
    :blank if starts_skipped_block(index, lines) => :skipped
    :blank if has_arrow(lines[index]) => :times
    :blank if index + 1 < lines.size and has_arrow(lines[index + 1]) => :label
    :blank => none
  }
}

fn is_blank(line: [u8]) -> Bool { line.all(byte => byte is ' ' | '\t') }

fn has_arrow(line: [u8]) -> Bool { line.contains("-->") }

fn starts_skipped_block(index: Size, lines: [List<u8>]) -> Bool {
  first_word = lines[index].trim_start_chars(spacing).cut_in(spacing).0
  lines[0].starts_with("WEBVTT") and (index == 0 or first_word is "NOTE" | "STYLE" | "REGION")
}

fn time_range(line: [u8]) -> (Duration, Duration)? {
  (start, rest) = line.cut_bytes("-->")
  (end, settings) = (try rest).trim_start_chars(spacing).cut_in(spacing)
  if settings is some(ignored) and has_arrow(ignored) { return none }
  (try parse_time(start.trim_chars(spacing)), try parse_time(end))
}

const decimal_marks = ascii_set(",.")

// Reads h:mm:ss,ttt or mm:ss,ttt.
pub fn parse_time(text: [u8]) -> Duration? {
  (clock, fraction) = text.cut_in(decimal_marks)
  (hours, mm, ss) = match clock.split_n(':', 3) {
    [mm, ss] => (0, mm, ss)
    [h, mm, ss] if h.size <= 4 => (try number(h, h.size, 10_000), mm, ss)
    else => return none
  }

  seconds = (hours * 60 + try number(mm, 2, 60)) * 60 + try number(ss, 2, 60)
  Duration.from_ms(seconds * 1000 + try number(try fraction, 3, 1000))
}

// Reads a number that has just so many digits, and is below the limit.
fn number(text: [u8], digit_count: Int, limit: u16) -> Int? {
  value = try text.to_u64()
  if text.size == digit_count and value < limit { Int(value) } else { none }
}
