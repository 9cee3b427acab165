// Readings, and lists of them in order of time.

// `value` is in the digitizer's counts.
pub data Reading { time: Moment, value: i32 }

// In order of time, with no time twice.
pub spec fn is_ascending(readings: [Reading]) -> Bool {
  every j in 0..readings.size {
    every i in 0..j { readings[i].time < readings[j].time }
  }
}
