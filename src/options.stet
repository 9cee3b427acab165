// The command line. The comments in these types are its help.
import cli
import time { Timestamp }
import ./axes { Limits, Number }
import ./bitmaps { Side }
import ./calibrations { Calibration, Factor }
import ./pyramids { GroupSize, Shape }
import ./requests { Request }
import ./station_logs { Amendment }
import ./syntax
import ./timelines { Gap, Period }

// Stores a long series of readings, and charts any part of it from a few of them.
pub type Command =
  | init(store: cli.File, InitOptions)  // make an empty store
  | add(store: cli.File, file: cli.File?)  // add lines of TIME,VALUE from a file or standard input
  | chart(store: cli.File, ChartOptions)  // print a chart's points as CSV, and draw its bitmap
  | log(store: cli.File, LogOptions)  // change the log that charts follow, and print it
  | refresh(store: cli.File)  // rebuild the summaries that late readings have made stale
  | compact(store: cli.File)  // free the space of blocks that refreshes have replaced
  | info(store: cli.File)  // say what a store holds

pub Command is cli.Cli

pub fn read() -> Command {
  cli.read<Command>("tremor") catch e { fail reworded(e) }
}

// Every `--max-gap` is read by std/cli, even in a shortcut. That refuses a limit that's finer than
// a microsecond, where `time.parse_duration` rounds it.
pub fn read_gap(word: Str) -> Gap? {
  operand = cli.parse<GapOperand>("tremor", [word]) catch _ { return none }
  operand.gap
}

data GapOperand { gap: Gap }
GapOperand is cli.Cli { gap as "DURATION" }

// std/cli's own message doesn't say what's wrong with a limit such as 16.6667ms.
fn reworded(take mistake: cli.Error) -> cli.Error {
  if mistake.reason is not :bad_duration { return mistake }
  cli.invalid(
    "tremor",
    "{mistake.name} has to be a length of time in whole microseconds, such as 50ms",
  )
}

pub data InitOptions {
  block_size: GroupSize = 256,  // readings in each of the smallest blocks
  fanout: GroupSize = 16,  // blocks in each larger block
  max_late: Size = 65_536,  // `add` refreshes the store when it has more late readings than this
}

pub InitOptions is cli.Cli

pub fn InitOptions.shape(self) -> Shape {
  Shape { block_size: @block_size, fanout: @fanout, max_late: @max_late }
}

pub data ChartOptions {
  from: Time?,  // where the chart starts, if not at the first reading
  to: Time?,  // it stops just before this, or else after the last reading
  width: Side = requests.default_width,  // in pixels
  height: Side = requests.default_height,  // in pixels
  max_gap: Gap?,  // don't join readings that are further apart than this, such as 50ms
  exclude: List<(Time, Time)>,  // leave out a period, which stops just before its second time
  fill: i32?,  // leave out each reading whose stored count is this
  scale: Number = 1,  // multiply each value by this, which may be negative
  axis: (Number, Number)?,  // the scaled values at the edges, if not the lowest and highest shown
  raw: Bool,  // ignore the store's log
  bitmap: cli.File?,  // save the bitmap here, as PBM
  explain: Bool,  // say on standard error how the chart was made
  // read the whole store, and fail unless drawing every reading gives the same axes and bitmap
  verify: Bool,
}
  where is_in_order(from, to), "--from has to be before --to",
    are_periods(exclude), "--exclude has to start before it ends",
    not (axis is some((bottom, top)) and bottom >= top), "--axis takes the lower value first"

pub ChartOptions is cli.Cli {
  from as "--from TIME"
  to as "--to TIME"
  max_gap as "--max-gap DURATION"
  exclude as "--exclude FROM TO"
  fill as "--fill COUNT"
  scale as "--scale FACTOR"
  axis as "--axis BOTTOM TOP"
}

pub fn ChartOptions.request(self) -> Request {
  Request {
    from: @from?.moment,
    to: @to?.moment,
    width: @width,
    height: @height,
    max_gap: @max_gap,
    excluded: periods_of(@exclude),
    factor: @scale,
    limits: @axis.map(((bottom, top)) => Limits { bottom, top }),
    is_raw: @raw,
    fill: @fill,
  }
}

pub data LogOptions {
  // from TIME until the next calibration, a value is (count - ZERO) * FACTOR
  calibrate: List<(Time, Factor, i32)>,
  uncalibrate: List<Time>,  // first remove the calibration that starts at this time
  exclude: List<(Time, Time)>,  // leave out a period, which stops just before its second time
  include: List<(Time, Time)>,  // first stop leaving out a period
  max_gap: Gap?,  // don't join readings that are further apart than this, such as 50ms
  no_max_gap: Bool,  // first remove that limit
}
  where are_periods(exclude), "--exclude has to start before it ends",
    are_periods(include), "--include has to start before it ends"

pub LogOptions is cli.Cli {
  calibrate as "--calibrate TIME FACTOR ZERO"
  uncalibrate as "--uncalibrate TIME"
  exclude as "--exclude FROM TO"
  include as "--include FROM TO"
  max_gap as "--max-gap DURATION"
}

pub fn LogOptions.amendment(self) -> Amendment {
  Amendment {
    no_max_gap: @no_max_gap,
    uncalibrate: @uncalibrate.map(start => start.moment),
    include: periods_of(@include),
    max_gap: @max_gap,
    calibrate: @calibrate.map(((start, factor, zero)) => Calibration {
      start: start.moment,
      factor,
      zero,
    }),
    exclude: periods_of(@exclude),
  }
}

pub type Time { moment: Moment }

pub Time is Shown, FromText {
  misfit = "has to be a time, such as 2027-01-08T04:30:00Z or 1799382600"

  fn text(self) -> Text { "{Timestamp.of(@moment)}" }
  fn read(text: Str) -> Time? { Time { moment: try syntax.parse_time(text) } }
}

fn are_periods(pairs: [(Time, Time)]) -> Bool { pairs.all(((from, to)) => from.moment < to.moment) }

fn periods_of(pairs: [(Time, Time)]) -> List<Period> {
  pairs.map(((from, to)) => Period { from: from.moment, to: to.moment })
}

fn is_in_order(from: Time?, to: Time?) -> Bool {
  (some(start), some(end)) = (from, to) else return true
  start.moment < end.moment
}
