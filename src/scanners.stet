// Reads lines of readings quickly. Nearly every line has the same time as an earlier one, apart
// from its seconds. So `syntax.parse_line` reads one line in full, and that becomes a pattern for
// the lines after it. Any line that doesn't match is read in full too, so only that function
// refuses one.
import hint
import io
import masks
import ./syntax { Problem }
import ./traces { Micros, Span, Trace }

// How many bytes of a line are compared at once.
const row_size = 64

// A line's time and its comma have to be within this many bytes.
const max_pattern_size = 40

// A line matches if each of its bytes is from `lowest` to `lowest + spread`. Its time is then
// `base` plus two digits of seconds, which are at `seconds_at`, and a fraction. `digit_mask` picks
// the digits that it has, out of the eight that it could.
data Pattern {
  lowest: [u8; row_size] = [0; row_size],
  spread: [u8; row_size] = [0; row_size],
  base: Micros = 0,
  seconds_at: u8 = 0,
  digit_mask: u64 = 0,
}

pub data BadLine { line_number: Int, problem: Problem }

BadLine is Shown {
  fn text(self) -> LogLine { "nothing was added: line {@line_number}: {@problem.message}" }
}

// Readings are passed on once there are this many, which is few enough to stay in the cache.
const span_size = 4096

const byte_order_mark: [u8] = [0xef, 0xbb, 0xbf]

// Passes on an input's readings, some at a time, in the order of its lines.
pub fn each_span<E>(take input: io.Reader, visit: fn(Span) fails E) {
  if input.fill(3) >= 3 and input.buffered().starts_with(byte_order_mark) { input.skip(3) }

  // The first `searched` bytes of the buffer have no newline.
  var scanner = Scanner {}, trace = Trace {}, searched = 0
  while input.fill(searched + 1) > searched {
    if input.buffered()[searched..].find_last('\n') is some(at) {
      scanner.scan(input.buffered()[..searched + at + 1], edit trace)
      input.skip(searched + at + 1)
    }

    searched = input.buffered().size
    if trace.times.size >= span_size {
      visit(trace.span())
      trace.clear()
    }
  }

  scanner.scan(input.buffered(), edit trace)
  visit(trace.span())
}

// There's a pattern for each place that the comma can be in, since fractions may vary in length.
type Scanner {
  patterns: List<Pattern> = List.filled(max_pattern_size, Pattern {}),
  line_count: Int = 0,
}

// Adds the readings of some whole lines to the trace. The last needn't have a newline.
fn Scanner.scan(edit self, text: [u8], edit trace: Trace) {
  var at = 0
  while at < text.size {
    known = trace.times.size
    at = scan_matching(text, at, @patterns, edit trace)
    @line_count += trace.times.size - known
    if at == text.size { break }

    line = text[at..][..text[at..].find_or_end('\n')]
    at += line.size + 1
    @line_count += 1
    parsed = syntax.parse_line(line) catch problem {
      fail BadLine { line_number: @line_count, problem }
    }

    reading = parsed else continue
    trace.times.push(reading.time.micros())
    trace.values.push(reading.value)
    @learn(line, reading.time)
  }
}

// Makes a pattern of a good line, if its time is written in one of the two usual ways.
fn Scanner.learn(edit self, line: [u8], time: Moment) {
  comma = line.find_or_end(',')
  if comma >= max_pattern_size { return }

  is_rfc_3339 = comma > 19 and line[13] == ':' and line[16] == ':'
  seconds_at = if is_rfc_3339 { 17 } else { line.skip(0, digits) - 2 }
  if seconds_at < 0 { return }

  point = seconds_at + 2
  fraction_end = if line[point] == '.' { line.skip(point + 1, digits) } else { point }
  if not is_rfc_3339 and fraction_end != comma { return }

  // Any digits past the microseconds have to stay as they are.
  digit_count = 2 + (fraction_end - point - 1).clamp(0, 6)
  edit pattern = @patterns[comma]
  pattern.lowest[..comma + 1].copy_from(line[..comma + 1])
  pattern.seconds_at = u8(seconds_at)
  pattern.digit_mask = 0x0f0f_0f0f_0f0f_0f0f >> (8 * (8 - digit_count))
  pattern.base = time.micros() - pattern.micros_in(pattern.lowest)

  pattern.spread[..comma + 1].fill(0)
  pattern.spread[comma + 1..].fill(255)
  for number in 0..digit_count {
    at = seconds_at + number + Int(number >= 2)
    pattern.lowest[at] = '0'
    pattern.spread[at] = if is_rfc_3339 and number == 0 { 5 } else { 9 }
  }
}

const digits = ascii_set("0123456789")

// The time that a line has beyond `base`.
inline fn Pattern.micros_in(self, row: [u8]) -> Int {
  without_point =
    (row.load_le64(@seconds_at) & 0xffff) | (row.load_le64(@seconds_at + 1) & ~u64(0xffff))
  value_of(without_point & @digit_mask)
}

// The number that has a digit in each byte, with the first in the lowest.
inline fn value_of(eight_digits: u64) -> Int {
  pairs = ((eight_digits *% (10 * 256 + 1)) >> 8) & 0x00ff_00ff_00ff_00ff
  fours = ((pairs *% (100 * 65_536 + 1)) >> 16) & 0x0000_ffff_0000_ffff
  Int((fours *% (10_000 * 4_294_967_296 + 1)) >> 32)
}

// Adds the readings of lines that match their patterns, and returns where the first other line is.
simd fn scan_matching(text: [u8], start: Size, patterns: [Pattern], edit trace: Trace) -> Int {
  require patterns.size == max_pattern_size

  var at = start
  while at + row_size <= text.size {
    row = text[at..at + row_size]
    end = masks.bitmask_x64(k => row[k] == '\n').trailing_zeros()
    comma = masks.bitmask_x64(k => row[k] == ',').trailing_zeros()
    if comma >= max_pattern_size or end >= row_size or end <= comma { break }

    pattern = patterns[comma]
    if masks.bitmask_x64(k => row[k] -% pattern.lowest[k] > pattern.spread[k]) != 0 { break }

    value = read_value(row, comma + 1, end - Int(row[end - 1] == '\r')) else break
    trace.times.push(pattern.base + pattern.micros_in(row))
    trace.values.push(value)
    at += end + 1
  }

  at
}

inline fn read_value(row: [u8], start: Int, end: Int) -> i32? {
  sign = Int(row[start] == '-')
  size = end - start - sign
  if 1 <= size <= 8 {
    word = (row.load_le64(start + sign) ^ 0x3030_3030_3030_3030) <<% (64 - 8 * size)
    if ((word +% 0x7676_7676_7676_7676) | word) & 0x8080_8080_8080_8080 == 0 {
      return i32((value_of(word) ^ -sign) + sign)
    }
  }

  hint.cold_path()
  i32.of(try row[start..end].to_int())
}
