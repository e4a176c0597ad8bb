import random

fn cues_of(file: [u8]) -> List<Cue> { read_cues(lines_of(file)) }

test parse_time {
  "00:02.000"       => 2s
  "59:59,999"       => 3_599_999ms
  "1:02:03.004"     => 3_723_004ms
  "9999:00:00,000"  => 9999h
  "00001:00:00,000" => none
  ":00:00,000"      => none
  "60:00,000"       => none
  "0:00:60,000"     => none
  "0:02,000"        => none
  "00:2,000"        => none
  "00:02,00"        => none
  "00:02,0000"      => none
  "00:02"           => none
  "02,000"          => none
  "+1:00:00,000"    => none
  "00:-1,000"       => none
  "1:00:00:00,000"  => none
}

fn refusal(file: [u8]) -> (Int, Fault)? {
  _ = cues_of(file) catch bad { return (bad.line_number, bad.fault) }
  none
}

test refusal {
  ""                                        => none
  "WEBVTT"                                  => none
  "1\n00:00:60,000 --> 00:01:01,000\nYes."  => (2, :bad_time_line)
  "00:01,000 --> 00:02,000align:start"      => (1, :bad_time_line)
  "00:01,000 -->"                           => (1, :bad_time_line)
  "00:01,000 --> 00:02,000 Yes. 00:02,000 --> 00:03,000" => (1, :bad_time_line)
  "a --> b\n00:01,000 --> 00:02,000"        => (1, :bad_time_line)
  "1\n00:01,000 --> 00:02,000\nYes.\n2\n00:02,000 --> 00:03,000\nNo." => (5, :stray_arrow)
  "WEBVTT\n00:01.000 --> 00:02.000\nYes."   => (2, :stray_arrow)
  "WEBVTT\n\nNOTE\n00:01.000 --> 00:02.000\nYes." => (4, :stray_arrow)
  "1\n00:01,000 --> 00:02,000\nYes.\n\nNo." => (5, :no_time_line)
  "a\nb\n00:01,000 --> 00:02,000"           => (1, :no_time_line)
  "NOTE Act one"                            => (1, :no_time_line)
  "WEBVTT\n\nNOTES"                         => (3, :no_time_line)
  "\nWEBVTT"                                => (2, :no_time_line)
}

test "bad UTF-8 is refused at its line, unless an earlier line is at fault" {
  latin: [u8; 1] = [0xe9]
  expect refusal(concat(["1\n00:01,000 --> 00:02,000\ncaf", latin])) == (3, :bad_utf8)
  expect refusal(concat(["WEBVTT\r\rNOTE\r\n", latin, "\n-->"])) == (4, :bad_utf8)
  expect refusal(concat(["1\n00:01 --> 00:02\ncaf", latin])) == (2, :bad_time_line)
  expect refusal(concat(["Yes.\ncaf", latin])) == (1, :no_time_line)
  expect "{BadSubtitles { line_number: 3, fault: :bad_utf8 }}"
    == "line 3 of the file: it isn't UTF-8"
}

fn one_of(choices: [Str], edit rng: random.Rng) -> Text { choices[rng.below(choices.size)] }

fn written(ms: Int, edit rng: random.Rng) -> Text {
  clock = "{(ms / 60_000 % 60).zero_pad(2)}:{(ms / 1000 % 60).zero_pad(2)}"
  short = clock + one_of([",", "."], edit rng) + (ms % 1000).zero_pad(3)
  if ms < 3_600_000 and rng.below(2) == 0 { return short }
  "{(ms / 3_600_000).zero_pad(1 + rng.below(4))}:{short}"
}

test "cues read back as they were written, in any of the ways that a file may have them" (
  seed: u32,
) {
  var rng = random.new(seed), lines = List<Text>(), cues = List<Cue>()
  is_webvtt = rng.below(2) == 0
  if is_webvtt {
    lines = ["WEBVTT - A play", one_of(["", "Kind: captions"], edit rng)]
  }

  for _ in 0..rng.below(6) {
    for _ in 0..min(lines.size, 1) + rng.below(2) { lines.push(one_of(["", " ", "\t "], edit rng)) }
    if is_webvtt and rng.below(3) == 0 {
      lines += [one_of(["NOTE", "NOTE\tAct one", "STYLE", "REGION "], edit rng), "more"]
      continue
    }

    if rng.below(2) == 0 { lines.push(one_of(["1", "a quarrel", "NOTED"], edit rng)) }
    (start, end) = (rng.below(7_200_000), rng.below(36_000_000_000))
    arrow = one_of([" --> ", "-->", "\t-->  "], edit rng)
    settings = one_of(["", " ", "\talign:start line:0"], edit rng)
    lines.push(written(start, edit rng) + arrow + written(end, edit rng) + settings)
    rows = List.filled_by(
      rng.below(4),
      _ => one_of(["Yes.", " é ", "2", "NOTE", "\u{c}", "->"], edit rng),
    )
    cues.push(Cue { line_number: lines.size, start: start * 1ms, end: end * 1ms, rows })
    lines += rows
  }

  file = one_of(["", "\u{feff}"], edit rng) + lines.join(one_of(["\n", "\r\n", "\r"], edit rng))
  expect cues_of(file) == cues
}

type Sample = gap | words | note | times | bad_times | latin

fn sample_bytes(sample: Sample) -> List<u8> {
  match sample {
    :gap => []
    :words => "Yes.".bytes
    :note => "NOTE".bytes
    :times => "00:01,000 --> 00:02,000".bytes
    :bad_times => "1 --> 2".bytes
    :latin => [0xe9]
  }
}

// Goes a block at a time, from NOTES.md, and returns the positions of all the lines at fault.
fn faults_in(block: [Sample], should_skip: Bool) -> List<Int> {
  time_line = block.first_items(2).find_where(sample => sample is :times | :bad_times)
  var faults: List<Int> = if should_skip or time_line is not none { [] } else { [0] }
  for at, sample in block {
    is_misplaced = sample is :times and (should_skip or time_line != at)
    if is_misplaced or sample is :bad_times | :latin { faults.push(at) }
  }

  faults
}

test "every short file is refused just when it has a fault, and at the first" {
  for code in 0..6.pow(5) {
    for is_webvtt in [false, true] {
      var samples = List.filled_by(5, at => Sample.all[code / 6.pow(at) % 6])
      var lines = samples.map(sample_bytes), faults = List<Int>(), line_number = 1
      if is_webvtt {
        samples.insert(0, :note)
        lines.insert(0, "WEBVTT".bytes)
      }

      for block in samples.split_where(sample => sample is :gap) {
        should_skip = block.is_empty() or (is_webvtt and block[0] is :note)
        faults += faults_in(block, should_skip).map(at => line_number + at)
        line_number += block.size + 1
      }

      expect refusal(lines.join(['\n'])).map(found => found.0) == faults.min()
    }
  }
}
