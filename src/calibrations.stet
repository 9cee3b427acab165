// How a sensor's counts become values, which can differ from one time to another.
import ./axes { Number }

pub type Factor = Number where it != 0, "can't have a factor of 0"

// From its start until just before the next one's, a reading's value is (count - zero) * factor.
pub data Calibration { start: Moment, factor: Factor, zero: i32 }

// Calibrations in order of time, with no start twice.
pub type Schedule = List<Calibration> where every i in 1..it.size { it[i - 1].start < it[i].start }

// How many of them have started by this time.
pub fn count_started(schedule: Schedule, time: Moment) -> Int {
  claim 0 <= result <= schedule.size
  claim every at, calibration in schedule { (at < result) == (calibration.start <= time) }

  schedule.partition_point(calibration => calibration.start <= time)
}
