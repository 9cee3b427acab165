// Prints some days of made-up ground motion at 100 Hz, for bench/load.py. It takes the first day
// and the day to stop before, both counted from 1970.
import io
import random
import time { Timestamp }

const seconds_per_day = 86_400

fn print_day(day: Int) {
  var rng = random.new(u64(day)), level = 0, lines = List<u8>()
  dropout = if day % 3 == 0 { rng.below(seconds_per_day) } else { seconds_per_day }
  for second in 0..seconds_per_day {
    if dropout <= second < dropout + 20 { continue }

    whole = Timestamp.of(Moment.from_seconds(day * seconds_per_day + second)).format_fixed(0)
    for tick in 0..100 {
      level += rng.below(401) - 200 - level / 50
      spike = if rng.below(1_000_000) == 0 { rng.below(4_000_000) - 2_000_000 } else { 0 }
      lines.extend(whole.trim_suffix("Z"))
      lines.extend(['.', '0' + u8(tick / 10), '0' + u8(tick % 10), 'Z', ','])
      lines.extend_number(level + spike, 10)
      lines.push('\n')
    }

    if lines.size > 1 << 20 {
      io.write_stdout(lines)
      lines.clear()
    }
  }

  io.write_stdout(lines)
}

fn main() {
  [some(first), some(end)] = Env.args().map(arg => arg.to_int()) else panic("expected two days")
  for day in first..end { print_day(day) }
}
