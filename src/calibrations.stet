// How a sensor's counts become values, which can differ from one time to another.
import ./axes { Number, Value }
import ./bitmaps { is_between }
import ./series { Reading }

pub type Factor = Number where it != 0, "can't have a factor of 0"

// From its start until just before the next one's, a reading's value is (count - zero) * factor.
pub data Calibration { start: Moment, factor: Factor, zero: i32 }

// Calibrations in order of time, with no start twice.
pub type Schedule = List<Calibration> where every i in 1..it.size { it[i - 1].start < it[i].start }

// How many of them have started by this time.
fn count_started(schedule: Schedule, time: Moment) -> Int {
  claim 0 <= result <= schedule.size
  claim every at, calibration in schedule { (at < result) == (calibration.start <= time) }

  schedule.partition_point(calibration => calibration.start <= time)
}

// The first start that's after this time.
pub fn next_start(schedule: Schedule, time: Moment) -> Moment? {
  claim if result is some(next) {
    time < next and any calibration in schedule { calibration.start == next }
  }

  claim every calibration in schedule {
    calibration.start <= time or (result is some(next) and next <= calibration.start)
  }

  schedule.get(count_started(schedule, time))?.start
}

// Whether it has started by this time, and no later one has.
spec fn is_in_force(calibration: Calibration, schedule: Schedule, time: Moment) -> Bool {
  calibration.start <= time
    and every other in schedule { other.start <= calibration.start or time < other.start }
}

pub fn value_of(schedule: Schedule, reading: Reading) -> Value {
  claim never panics

  // It goes by the reading's own time, and before the first calibration it's the count.
  claim every calibration in schedule {
    if is_in_force(calibration, schedule, reading.time) {
      result == (reading.value - calibration.zero) * calibration.factor.units
    }
  }

  claim (any calibration in schedule { calibration.start <= reading.time })
    or result == reading.value * 1_000_000_000

  started = count_started(schedule, reading.time)
  if started == 0 { return axes.whole(reading.value) }
  Calibration { factor, zero, .. } = schedule[started - 1]
  i128(Int(reading.value) - zero) * factor.units
}

// Under one calibration, whatever its sign, a count between two others has a value between theirs.
pub proof fn values_keep_order(schedule: Schedule, low: Reading, reading: Reading, high: Reading) {
  require low.value <= reading.value <= high.value
  require every calibration in schedule {
    (calibration.start <= low.time) == (calibration.start <= reading.time)
      and (calibration.start <= high.time) == (calibration.start <= reading.time)
  }

  claim is_between(value_of(schedule, reading), value_of(schedule, low), value_of(schedule, high))

  prove count_started(schedule, low.time) == count_started(schedule, reading.time)
  prove count_started(schedule, high.time) == count_started(schedule, reading.time)
}
