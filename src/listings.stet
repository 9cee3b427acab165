// Writes a chart's points as lines of CSV.
import time { Timestamp }
import ./axes { Scaled }
import ./drawings { Point }

pub const heading = "stroke,column,row,time,value"

// Lines are passed on once there are this many bytes of them.
const batch_size = 1 << 15

// No line is this long, even with the eight bytes that a store may write past its end.
const line_room = 128

const micros_per_day = 86_400_000_000
const units_in_one = 1_000_000_000_000_000_000

// The lines are the first `size` bytes of `buffer`. `date` is the text of the latest point's `day`,
// such as 2027-01-08T.
pub type Listing { buffer: List<u8>, size: Size = 0, day: Int? = none, date: [u8; 11] = [0; 11] }

pub fn Listing.new() -> Listing { Listing { buffer: List.filled(batch_size + line_room, 0) } }

pub fn Listing.add(edit self, point: Point, write: fn([u8])) {
  micros = point.time.micros()
  day = micros.floor_div(micros_per_day)
  if @day != day {
    @date.copy_from("{Timestamp.of(point.time)}".bytes[..@date.size])
    @day = day
  }

  edit line = @buffer[@size..][..line_room]
  var at = put_whole(edit line, 0, point.stroke)
  at = put_whole(edit line, put(edit line, at, ','), point.pixel.column)
  at = put_whole(edit line, put(edit line, at, ','), point.pixel.row)
  at = put(edit line, at, ',')
  line[at..][..11].copy_from(@date)
  at = put_time_of_day(edit line, at + 11, micros - day * micros_per_day)
  at = put_value(edit line, put(edit line, at, ','), point.value)
  @size += put(edit line, at, '\n')
  if @size >= batch_size { @flush(write) }
}

pub fn Listing.flush(edit self, write: fn([u8])) {
  write(@buffer[..@size])
  @size = 0
}

// Each function below writes at `at`, and returns where its text ends. It may change later bytes
// too.
inline fn put(edit line: [u8], at: Int, byte: u8) -> Int {
  line[at] = byte
  at + 1
}

inline fn put_text(edit line: [u8], at: Int, text: Str) -> Int {
  line[at..][..text.size].copy_from(text.bytes)
  at + text.size
}

const zeros: u64 = 0x3030_3030_3030_3030

// Returns a number's eight digits, one in each byte, with the first in the lowest. It splits the
// number into halves, quarters and eighths, and divides all the parts with one multiplication.
inline fn eight_digits(number: Int) -> u64 {
  require 0 <= number < 100_000_000

  halves = (u64(number) / 10_000) | ((u64(number) % 10_000) << 32)
  hundreds = ((halves *% 10_486) >> 20) & 0x7f_0000_007f
  quarters = hundreds | ((halves -% hundreds *% 100) <<% 16)
  tens = ((quarters *% 103) >> 10) & 0x000f_000f_000f_000f
  tens | ((quarters -% tens *% 10) <<% 8)
}

inline fn put_whole(edit line: [u8], at: Int, number: Int) -> Int {
  if number >= 100_000_000 { return put_text(edit line, at, "{number}") }

  digits = eight_digits(number)
  skipped = (digits | (1 << 56)).trailing_zeros() / 8
  line.store_le64(at, (digits | zeros) >> (8 * skipped))
  at + 8 - skipped
}

// Writes digits from `eight_digits`, without the zeros at their end.
inline fn put_trimmed(edit line: [u8], at: Int, digits: u64) -> Int {
  line.store_le64(at, digits | zeros)
  at + 8 - digits.leading_zeros() / 8
}

inline fn put_time_of_day(edit line: [u8], at: Int, micros: Int) -> Int {
  (seconds, fraction) = (micros / 1_000_000, micros % 1_000_000)

  // The third and the sixth digits are 0, and become colons.
  clock = eight_digits(seconds / 3600 * 1_000_000 + seconds / 60 % 60 * 1000 + seconds % 60)
  line.store_le64(at, clock | 0x3030_3a30_303a_3030)
  var end = at + 8
  if fraction != 0 {
    end = put_trimmed(edit line, put(edit line, end, '.'), eight_digits(fraction * 100))
  }

  put(edit line, end, 'Z')
}

inline fn put_value(edit line: [u8], at: Int, scaled: Scaled) -> Int {
  value = Int.of(scaled.value) else return put_text(edit line, at, axes.format(scaled))
  units = i128(value) * scaled.factor.units
  whole =
    Int.of(units.abs() / units_in_one) else return put_text(edit line, at, axes.format(scaled))
  fraction = Int(units.abs() - i128(whole) * units_in_one)

  // The digits overwrite the sign if it isn't needed.
  line[at] = '-'
  end = put_whole(edit line, at + Int(units < 0), whole)
  if fraction == 0 { return end }

  // Its 18 places are a group of two, and two groups of eight.
  (first, second, third) = (
    fraction / 10_000_000_000_000_000,
    fraction / 100_000_000 % 100_000_000,
    fraction % 100_000_000,
  )
  start = put(edit line, end, '.')
  first_end = put_trimmed(edit line, start, eight_digits(first * 1_000_000))
  if second == 0 and third == 0 { return first_end }
  second_end = put_trimmed(edit line, start + 2, eight_digits(second))
  if third == 0 { second_end } else { put_trimmed(edit line, start + 10, eight_digits(third)) }
}
