// What a chart is asked to show, and the timeline that this gives for a store.
import ./axes { Limits, Number }
import ./bitmaps { Side }
import ./station_logs { StationLog }
import ./stores { Store }
import ./timelines { Gap, Period, Timeline }

pub const default_width = 1000
pub const default_height = 300

const empty_log = StationLog {}

// `from`, `to` and `limits` are fitted to the readings if they're none, and `max_gap` is taken from
// the store's log.
pub data Request {
  from: Moment? = none,
  to: Moment? = none,
  width: Side = default_width,
  height: Side = default_height,
  max_gap: Gap? = none,
  excluded: List<Period> = [],
  factor: Number = 1,
  limits: Limits? = none,  // the ends of the axis
  is_raw: Bool = false,
  fill: i32? = none,
}

// A chart reaches the store's log only through this.
pub fn log_for(store: Store, request: Request) -> read StationLog {
  claim result == if request.is_raw { StationLog {} } else { store.log }

  if request.is_raw { empty_log } else { store.log }
}

pub fn timeline_for(window: Period, request: Request, log: StationLog) -> Timeline {
  claim result.window == window and result.width == request.width
  claim result.max_gap == (request.max_gap else log.max_gap)
  claim result.calibrations == log.calibrations and result.fill == request.fill

  // It hides just what the request and the log do, though it keeps fewer periods.
  claim every time: Moment {
    result.shows(time)
      == (window.from <= time < window.to
        and (every period in request.excluded { time < period.from or time >= period.to })
        and every period in log.excluded { time < period.from or time >= period.to })
  }

  periods = request.excluded + log.excluded
  in_window = periods.filter(period => period.overlaps(window.from, window.to - 1us))
  excluded = timelines.in_order(in_window)
  Timeline {
    window,
    width: request.width,
    max_gap: request.max_gap else log.max_gap,
    excluded,
    calibrations: log.calibrations,
    fill: request.fill,
  }
}

// `time_span` has the times of the first and the last readings. If one end is given and no reading
// is on its side of it, the window is a microsecond long.
pub fn window_for(time_span: (Moment, Moment)?, request: Request) -> Period {
  (first, last) = time_span else (Moment.epoch(), Moment.epoch())
  match (request.from, request.to) {
    (some(from), some(to)) => Period { from, to }
    (some(from), none) => Period { from, to: max(from, last) + 1us }
    (none, some(to)) => Period { from: min(first, to - 1us), to }
    (none, none) => Period { from: first, to: last + 1us }
  }
}
