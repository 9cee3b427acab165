import ./samples { reading_at, second }

test parse_time {
  "1799382600.25"                => Moment.from_ms(1_799_382_600_250)
  "2027-01-08T04:30:00.25Z"      => Moment.from_ms(1_799_382_600_250)
  "1970-01-01T01:00:00+01:00"    => second(0)
  "-0.000001"                    => Moment.checked_from_micros(-1)
  "0.0000001"                    => none
  "1970-01-01T00:00:00.0000001Z" => none
  "2016-12-31T23:59:60.5Z"       => none
  "253402300799"                 => second(253_402_300_799)
  "253402300800"                 => none
  "-62167219201"                 => none
  "2027-02-30T00:00:00Z"         => none
  ""                             => none
}

type Fraction = Int where 0 <= it < 1_000_000

test "in any form, a time is either read exactly or refused" (micros: Fraction) {
  (whole, zone) = each(
    ("5", ""),
    ("1970-01-01T00:00:05", "Z"),
    ("1970-01-01 01:30:05", "+01:30"),
    ("1969-12-31T23:00:05", "-01"),
  )

  for zeros in 0..20 {
    exact = "{whole}.{micros.zero_pad(6)}{"0".repeat(zeros)}"
    expect parse_time("{exact}{zone}") == second(5) + micros * 1us
    for digit in 1..=9 { expect parse_time("{exact}{digit}{zone}") is none }
  }
}

test parse_line {
  "5,-7"             => reading_at(5, -7)
  " 5 , 2147483647 " => reading_at(5, 2_147_483_647)
  "time,value"       => none
  " "                => none
}

expect parse_line("5") fails :not_a_pair
expect parse_line([0xff, ',', '1']) fails :not_a_pair
expect parse_line("noon,1") fails :bad_time
expect parse_line("5,2147483648") fails :bad_value
expect parse_line("5,1.5") fails :bad_value
expect parse_line("5,1,2") fails :bad_value

// Both of these would be stored at the same time, and the second would replace the first.
expect parse_line("2027-01-08T04:30:00.0000000001Z,900") fails :bad_time
expect parse_line("2027-01-08T04:30:00.0000000002Z,0") fails :bad_time
