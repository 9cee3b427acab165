import random
import ./series { Reading }

type Outcome = readings(List<Reading>) | refused(BadLine)

// The plain way reads every line in full.
fn plain_scan(text: [u8]) -> Outcome {
  var readings = List<Reading>()
  lines = text.split('\n').list()
  for at, line in lines {
    if at == lines.size - 1 and line.trim() != "" and line.trim() != "time,value" {
      return :refused(BadLine { line_number: at + 1, problem: :no_newline })
    }

    parsed = syntax.parse_line(line) catch problem {
      return :refused(BadLine { line_number: at + 1, problem })
    }

    if parsed is some(reading) { readings.push(reading) }
  }

  :readings(readings)
}

fn quick_scan(text: [u8]) -> Outcome {
  var scanner = Scanner {}, readings = List<Reading>()
  scanner.scan(text, span => readings.append(span.readings())) catch bad { return :refused(bad) }
  scanner.flush(span => readings.append(span.readings()))
  :readings(readings)
}

// The text before and after the two digits of seconds and the fraction, in each way to write a
// time.
const forms: List<(Text, Text)> = [
  ("2027-01-08T04:30:", "Z"),
  ("2027-01-08t04:31:", "z"),
  ("2027-01-08 04:30:", "+01:00"),
  ("1969-12-31T23:59:", "-0330"),
  ("2016-12-31T23:59:", "Z"),
  ("9999-12-31T23:59:", "Z"),
  ("0000-01-01T00:00:", "Z"),
  ("17993826", ""),
  ("2534023007", ""),
  ("", ""),
  ("-1", ""),
  ("+1", ""),
  (" 2027-01-08T04:30:", "Z "),
  ("1", " "),
]

const values: List<Text> = [
  "0", "-0", "7", "-1234567", "99999999", "-99999999", "100000000", "2147483647", "-2147483648",
  "+5", " 5", "5 ", "007", "5\r", "-9999999", "5\r\r",
]

fn any_line(edit rng: random.Rng, form: (Text, Text)) -> Text {
  fractions = [
    "",
    ".5",
    ".{rng.below(100).zero_pad(2)}",
    ".{rng.below(1_000_000).zero_pad(6)}",
    ".{rng.below(1_000_000).zero_pad(6)}000",
  ]
  value = if rng.below(2) == 0 {
    values[rng.below(values.size)]
  } else {
    "{rng.below(4000) - 2000}"
  }

  "{form.0}{rng.below(60).zero_pad(2)}{fractions[rng.below(5)]}{form.1},{value}\n"
}

test "lines in any form give the plain way's readings, even with a byte changed" (seed: u64) {
  var rng = random.new(seed), text = List<u8>()
  chosen = List.filled_by(2, _ => forms[rng.below(forms.size)])
  for _ in 0..60 {
    text.extend(any_line(edit rng, chosen[Int(rng.below(8) == 0)]))
  }

  expect plain_scan(text) is :readings(_) and quick_scan(text) == plain_scan(text)

  text[rng.below(text.size)] = "0123456789,.:-+ \n\reZ/".bytes[rng.below(21)]
  expect quick_scan(text) == plain_scan(text)
}

test "a line that nearly matches its pattern is read as the plain way reads it" {
  line = each("2016-12-31T23:59:50.250000000Z,-12\n", "253402300790.25,1234\r\n")
  for at in 0..line.size {
    for byte in concat(["/0569:,.- \n\re", [0, 0xb5, 0xff]]) {
      var text = line.bytes.repeat(5)
      text[line.size + at] = byte
      expect quick_scan(text) == plain_scan(text)
    }
  }
}

test "any bytes are read as the plain way reads them" (bytes: List<u8>) {
  text = concat(["10,1\n", bytes, "\n11,1".repeat(20), "\n"])
  expect quick_scan(text) == plain_scan(text)
}

test "a line that's cut short is refused, however many like it came before" {
  line = each("1799382600.25,12345\n", "2027-01-08T04:30:00Z,-120\r\n")
  text = line.repeat(20)
  for size in 0..text.size {
    outcome = quick_scan(text[..size])
    expect if size % line.size == 0 {
      outcome is :readings(readings) and readings.size == size / line.size
    } else {
      outcome == :refused(BadLine { line_number: size / line.size + 1, problem: :no_newline })
    }
  }
}

test "lines like an earlier one aren't read in full" {
  line = each(
    "2027-01-08T04:30:00.25Z,-12\n",
    "2027-01-08T04:30:00.250000+00:00,1\r\n",
    "1799382600,5\n",
  )
  var scanner = Scanner {}, at: Size = 0
  scanner.scan(line, _ => {})
  pattern = scanner.patterns[scanner.patterns.size - 1]
  text = line.repeat(20)
  count =
    scan_alike(text, edit at, pattern, edit scanner.words, edit scanner.times, edit scanner.values)
  expect at == count * line.size and text.size - at < max_pattern_size + row_size
}
