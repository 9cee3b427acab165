// Reads lines of readings quickly. Nearly every line has the same time as an earlier one, apart
// from its seconds. So `syntax.parse_line` reads one line in full, and that becomes a pattern for
// the lines after it. Any line that doesn't match is read in full too, so only that function
// refuses a whole one.
import io
import masks
import ./syntax { Problem }
import ./traces { Micros, Span }

// How many bytes of a line are compared at once.
const row_size = 64

// A line's time and its comma have to be within this many bytes.
const max_pattern_size = 40

// A line matches if each of its bytes is from `lowest` to `lowest + spread`. Its time is then
// `base` plus two digits of seconds, which are at `seconds_at`, and a fraction. `digit_mask` picks
// the digits that it has, out of the eight that it could.
data Pattern {
  lowest: [u8; row_size] = [0; row_size],
  spread: [u8; row_size] = [0; row_size],
  base: Base = 0,
  seconds_at: Position = 0,
  digit_mask: u64 = 0,
  value_at: Position = 0,
  has_cr: Bool = false,
}

type Position = Int where 0 <= it <= max_pattern_size

// This has room for the years 0 to 9999.
type Base = Int where -(1 << 58) <= it <= 1 << 58

pub data BadLine { line_number: Int, problem: Problem }

BadLine is Shown {
  fn text(self) -> LogLine { "nothing was added: line {@line_number}: {@problem.message}" }
}

// Readings are passed on once there are this many, which is few enough to stay in the cache.
const span_size = 4096

// How many lines have their characters gathered before those are turned into numbers.
const group_size = 256

const digits = ascii_set("0123456789")
const byte_order_mark: [u8] = [0xef, 0xbb, 0xbf]

// Passes on an input's readings, some at a time, in the order of its lines.
pub fn each_span<E>(take input: io.Reader, visit: fn(Span) fails E) {
  if input.fill(3) >= 3 and input.buffered().starts_with(byte_order_mark) { input.skip(3) }

  // The first `searched` bytes of the buffer have no newline.
  var scanner = Scanner {}, searched = 0
  while input.fill(searched + 1) > searched {
    if input.buffered()[searched..].find_last('\n') is some(at) {
      scanner.scan(input.buffered()[..searched + at + 1], visit)
      input.skip(searched + at + 1)
    }

    searched = input.buffered().size
  }

  scanner.scan(input.buffered(), visit)
  scanner.flush(visit)
}

// There's a pattern for each place that the comma can be in, since fractions may vary in length.
// The first `count` times and values haven't been passed on yet.
type Scanner {
  patterns: List<Pattern> = [],
  words: Words = Words {},
  times: List<Micros> = [],
  values: List<i32> = [],
  count: Size = 0,
  line_count: Int = 0,
  misses: Int = 0,  // readings since one last matched a pattern
}

fn Scanner.flush<E>(edit self, visit: fn(Span) fails E) {
  visit(Span.of(@times[..@count], @values[..@count]))
  @count = 0
}

// Reads some lines. One with no newline is refused, since a number that's cut short is still a
// number.
fn Scanner.scan<E>(edit self, text: [u8], visit: fn(Span) fails E) {
  var at: Size = 0
  while at < text.size {
    if @count == span_size { @flush(visit) }
    if @count == @times.size {
      // The lists grow slowly, since fresh memory is much of what a short input costs.
      size = min(@count + group_size, span_size)
      @times.grow_to(size, 0)
      @values.grow_to(size, 0)
    }

    if not (is_worth_trying(@misses) and @read_by_pattern(text, edit at)) {
      line = text[at..][..text[at..].find_or_end('\n')]
      if at + line.size == text.size and not syntax.is_skipped(line) {
        fail BadLine { line_number: @line_count + 1, problem: :no_newline }
      }

      @read_in_full(line)
      at += line.size + 1
    }
  }
}

// Patterns only slow down an input that seldom matches them, such as a shuffled one.
fn is_worth_trying(misses: Int) -> Bool { misses < 16 or misses % 16 == 0 }

// Returns false if the line at `at` doesn't match a pattern.
fn Scanner.read_by_pattern(edit self, text: [u8], edit at: Size) -> Bool {
  comma = text[at..].first_items(max_pattern_size).find_or_end(',')
  pattern = @patterns.get(comma) else return false
  matched =
    scan_alike(text, edit at, pattern, edit @words, edit @times[@count..], edit @values[@count..])
  @count += matched
  @line_count += matched
  if matched > 0 { @misses = 0 }
  matched > 0
}

fn Scanner.read_in_full(edit self, line: [u8]) {
  @line_count += 1
  parsed = syntax.parse_line(line) catch problem {
    fail BadLine { line_number: @line_count, problem }
  }

  reading = parsed else return
  (@times[@count], @values[@count]) = (reading.time.micros(), reading.value)
  @count += 1
  @misses += 1
  if is_worth_trying(@misses) { @learn(line, reading.time) }
}

// Makes a pattern of a good line, if its time is written in one of the two usual ways.
fn Scanner.learn(edit self, line: [u8], time: Moment) {
  comma = line.find_or_end(',')
  if comma >= max_pattern_size { return }

  is_rfc_3339 = comma > 19 and line[13] == ':' and line[16] == ':'
  seconds_at = if is_rfc_3339 { 17 } else { line.skip(0, digits) - 2 }
  if seconds_at < 0 { return }

  point = seconds_at + 2
  fraction_end = if line[point] == '.' { line.skip(point + 1, digits) } else { point }
  if not is_rfc_3339 and fraction_end != comma { return }

  // Any digits past the microseconds have to stay as they are.
  digit_count = 2 + (fraction_end - point - 1).clamp(0, 6)
  @patterns.grow_to(comma + 1, Pattern {})
  edit pattern = @patterns[comma]
  pattern.lowest[..comma + 1].copy_from(line[..comma + 1])
  pattern.seconds_at = seconds_at
  pattern.value_at = comma + 1
  pattern.has_cr = line.ends_with("\r")
  pattern.digit_mask = 0x0f0f_0f0f_0f0f_0f0f >> (8 * (8 - digit_count))
  pattern.base =
    time.micros() - value_of(time_word(pattern.lowest, seconds_at) & pattern.digit_mask)

  pattern.spread[..comma + 1].fill(0)
  pattern.spread[comma + 1..].fill(255)
  for number in 0..digit_count {
    at = seconds_at + number + Int(number >= 2)
    pattern.lowest[at] = '0'
    pattern.spread[at] = if is_rfc_3339 and number == 0 { 5 } else { 9 }
  }
}

// A *word* is up to eight characters, with the first in the lowest byte. This one has a line's
// seconds and their fraction, without the point.
inline fn time_word(row: [u8], seconds_at: Position) -> u64 {
  u64(row.load_le16(seconds_at)) | (row.load_le64(seconds_at + 1) & ~u64(0xffff))
}

// The number that has a digit from 0 to 9 in each byte. It's done in halves, to suit vector lanes.
inline fn value_of(word: u64) -> u32 {
  value_of_four(u32.wrap(word)) *% 10_000 +% value_of_four(u32.wrap(word >> 32))
}

inline fn value_of_four(half: u32) -> u32 {
  pairs = ((half *% (10 * 256 + 1)) >> 8) & 0x00ff_00ff
  (pairs *% (100 * 65_536 + 1)) >> 16
}

// Reads a group of lines that match the pattern, and have a value of up to eight characters. It
// moves `at` past them, and returns how many there were.
fn scan_alike(
  text: [u8],
  edit at: Size,
  pattern: Pattern,
  edit words: Words,
  edit times: [Micros],
  edit values: [i32],
) -> Size {
  count = gather_words(text, edit at, pattern, edit words, min(times.size, group_size))
  convert_words(words, pattern, edit times[..count], edit values[..count])
  count
}

// A value's word ends in the highest byte, and has zeros before it.
data Words {
  times: [u64; group_size] = [0; group_size],
  values: [u64; group_size] = [0; group_size],
}

simd fn gather_words(
  text: [u8],
  edit at: Size,
  pattern: Pattern,
  edit words: Words,
  max_count: Size,
) -> Size {
  require max_count <= group_size

  Pattern { lowest, spread, seconds_at, value_at, has_cr, .. } = pattern
  (ending, ending_mask): (u16, u16) = if has_cr { (0x0a0d, 0xffff) } else { (0x0a, 0xff) }
  var start = at
  var next = at + text[at..].first_items(row_size).find_or_end('\n') + 1
  var count: Size = 0
  while count < max_count and start <= text.size - max_pattern_size - row_size {
    row = text[start..start + row_size]
    if masks.bitmask_x64(k => row[k] -% lowest[k] > spread[k]) != 0 { break }

    // The value is a digit or a minus sign, and then digits. A sign needs at least one.
    rest = text[start + value_at..start + value_at + row_size]
    are_digits = masks.bitmask_x64(k => rest[k] -% '0' <= 9)
    size = (~(are_digits | u64(Int(rest[0] == '-')))).trailing_zeros()
    if not (1 <= size <= 8) or are_digits & 3 == 0 { break }
    if rest.load_le16(size) & ending_mask != ending { break }

    // Finding where the line after next starts lets the processor work on two lines at once.
    later_newlines = masks.clear_first_set_bit(masks.bitmask_x64(k => rest[k] == '\n'))
    if later_newlines == 0 { break }

    words.values[count] = rest.load_le64(0) <<% (64 - 8 * size)
    words.times[count] = time_word(row, seconds_at)
    count += 1
    (start, next) = (next, start + value_at + later_newlines.trailing_zeros() + 1)
  }

  at = start
  count
}

simd fn convert_words(words: Words, pattern: Pattern, edit times: [Micros], edit values: [i32]) {
  require times.size == values.size, times.size <= group_size

  for at in 0..times.size {
    times[at] = pattern.base + value_of(words.times[at] & pattern.digit_mask)
  }

  for at in 0..values.size {
    // Of a minus sign and the digits, only the sign has bit 4 clear. It's turned into a 0.
    word = words.values[at]
    sign = (word >> 5) & ~(word >> 4) & 0x0101_0101_0101_0101
    magnitude = i32.wrap(value_of((word +% sign +% sign +% sign) & 0x0f0f_0f0f_0f0f_0f0f))
    values[at] = if sign == 0 { magnitude } else { 0 -% magnitude }
  }
}
