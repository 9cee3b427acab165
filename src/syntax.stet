// How times, periods and readings are written, in input files and on the command line.
import time { Timestamp }
import ./series { Reading }

pub type Seconds = Decimal(6)

// RFC 3339 can only write the years 0 to 9999.
const start_of_year_0: Seconds = -62_167_219_200
const start_of_year_10000: Seconds = 253_402_300_800

const digits = ascii_set("0123456789")

pub table Problem | message: LogLine {
  not_a_pair      | "expected TIME,VALUE"
  bad_time        | "expected a time such as 2027-01-08T04:30:00.25Z or 1799382600.25, in whole microseconds"
  bad_value       | "expected a whole number from -2147483648 to 2147483647"
  no_newline      | "expected a newline at the end, so the line may have been cut short"
}

// Reads seconds since 1970, or RFC 3339. A leap second or a time that's finer than a microsecond
// is refused, since moving it could make one reading replace another.
pub fn parse_time(text: Str) -> Moment? {
  if text.get("YYYY-MM-DDThh".size) != ':' and Seconds.read(text) is some(seconds) {
    if seconds < start_of_year_0 or seconds >= start_of_year_10000 { return none }
    return Moment.checked_from_micros(seconds.units)
  }

  timestamp = Timestamp.parse(text) catch _ { return none }
  seconds = text["YYYY-MM-DDThh:mm:".size..]
  if seconds.starts_with("60") or is_finer_than_micros(seconds) { none } else { timestamp.moment() }
}

// This looks at the text, since a Timestamp has already lost any digits after the ninth.
fn is_finer_than_micros(seconds: Str) -> Bool {
  (_, some(rest)) = seconds.cut('.') else return false
  any at in 6..rest.skip(0, digits) { rest[at] != '0' }
}

// Whether a line is blank or a heading.
pub fn is_skipped(line: [u8]) -> Bool {
  text = line.trim()
  text.is_empty() or text == "time,value"
}

// Returns none for a line that's skipped.
pub fn parse_line(line: [u8]) -> Reading? {
  if is_skipped(line) { return none }
  text = line.utf8() else fail Problem.not_a_pair
  (time_text, some(value_text)) = text.cut(',') else fail Problem.not_a_pair
  moment = parse_time(time_text.trim()) else fail Problem.bad_time
  number = value_text.trim().to_int() else fail Problem.bad_value
  Reading { time: moment, value: i32.of(number) else fail Problem.bad_value }
}
