// A slow and obvious version of the store and its charts.
import big { Integer }
import ./axes { Number }
import ./bitmaps { Bitmap, Line, Pixel }
import ./calibrations { Calibration, Factor }
import ./samples { reading_at, seconds }
import ./series { Reading }
import ./station_logs { Amendment }

// There are few enough times and values that they often collide.
pub type Second = Int where 0 <= it < 60
pub data Arrival { second: Second, value: i8 }

// `steady` adds a reading a second after the latest, as a working sensor does.
pub type Batch = scattered(List<Arrival>) | steady(List<i8>)

// The fields after `values` are the log. `excluded` has each second that it leaves out.
pub data Model {
  values: Map<Int, i32> = Map(),
  max_gap: Few? = none,
  excluded: Set<Int> = Set(),
  calibrations: Map<Int, (Factor, i32)> = Map(),
}

// Returns the batch's readings, for the real store to add too.
pub fn Model.add(edit self, batch: Batch) -> List<Reading> {
  next = (@values.keys().max() else -1) + 1
  added = match batch {
    :scattered(arrivals) => arrivals.map(arrival => reading_at(arrival.second, arrival.value))
    :steady(values) => List.filled_by(values.size, at => reading_at(next + at, values[at]))
  }

  for reading in added { @values[reading.time.seconds()] = reading.value }
  added
}

pub fn Model.readings(self) -> List<Reading> {
  @values.keys().sorted().map(second => reading_at(second, @values[second]))
}

type Length = Int where 1 <= it <= 80
type Few = Int where 1 <= it <= 6

pub type Entry =
  | max_gap(Few?)
  | exclude(Second, Few)
  | include(Second, Few)
  | calibrate(Second, Factor, i32)

// Returns the amendment, for the real store to make too.
pub fn Model.log(edit self, entry: Entry) -> Amendment {
  match entry {
    :max_gap(limit) => {
      @max_gap = limit
      Amendment { no_max_gap: limit is none, max_gap: limit.map(it => it * 1s) }
    }
    :exclude(from, length) => {
      for second in from..from + length { @excluded.add(second) }
      Amendment { exclude: [seconds(from, from + length)] }
    }
    :include(from, length) => {
      @excluded.retain(second => not (from <= second < from + length))
      Amendment { include: [seconds(from, from + length)] }
    }
    :calibrate(start, factor, zero) => {
      @calibrations[start] = (factor, zero)
      Amendment { calibrate: [Calibration { start: samples.second(start), factor, zero }] }
    }
  }
}

// Times are in seconds, and each excluded period is a start and a length.
pub data Query {
  from: Second,
  length: Length,
  width: Few,
  max_gap: Few?,
  excluded: List<(Second, Few)>,
  fill: i8? = none,
} where excluded.size <= 3

fn Model.excludes(self, query: Query, second: Int) -> Bool {
  @excluded.has(second)
    or query.excluded.any(((from, length)) => from <= second < from + length)
    or (query.fill is some(fill) and @values.get(second) == i32(fill))
}

fn Query.column_of(self, reading: Reading) -> Int {
  (reading.time.seconds() - @from) * @width / @length
}

fn Model.joins(self, query: Query, earlier: Reading, later: Reading) -> Bool {
  (from, to) = (earlier.time.seconds(), later.time.seconds())
  if (query.max_gap else @max_gap) is some(limit) and to - from > limit { return false }
  every second in from..to { not @excludes(query, second) }
}

// The start of the calibration that a reading is drawn by.
fn Model.calibration_of(self, reading: Reading) -> Int? {
  @calibrations.keys().filter(start => start <= reading.time.seconds()).max()
}

// In billionths of billionths.
pub fn Model.value_of(self, reading: Reading, scale: Number) -> Integer {
  (factor, zero) =
    @calibration_of(reading).map(start => @calibrations[start]) else (Factor(1), i32(0))
  Integer.from_int(Int(reading.value) - zero).mul_int(factor.units).mul_int(scale.units)
}

fn Model.shown(self, query: Query) -> List<Reading> {
  @readings().filter(reading => {
    second = reading.time.seconds()
    query.from <= second < query.from + query.length and not @excludes(query, second)
  })
}

// The readings that are shown, split wherever the column or the calibration changes, or the line
// breaks.
pub fn Model.runs(self, query: Query) -> List<List<Reading>> {
  shown = @shown(query)
  var runs = List<List<Reading>>()
  for at, reading in shown {
    continues = at > 0
      and @joins(query, shown[at - 1], reading)
      and query.column_of(shown[at - 1]) == query.column_of(reading)
      and @calibration_of(shown[at - 1]) == @calibration_of(reading)
    if continues { runs[runs.size - 1].push(reading) } else { runs.push([reading]) }
  }

  runs
}

// Each run's first and last readings, and the earliest of its lowest and of its highest.
pub fn Model.points(self, query: Query) -> List<Reading> {
  @runs(query).flat_map(run => {
    values = run.map(reading => reading.value)
    lowest = run.first_where(reading => reading.value == values.min())
    highest = run.first_where(reading => reading.value == values.max())
    run.filter(it => it == run.first() or it == run.last() or it == lowest or it == highest)
  })
}

type Small = Int where -3 <= it <= 3

// A whole factor puts many values within the limits, and any other makes long products.
pub type Scale = whole(Small) | exactly(Number)

pub fn Scale.factor(self) -> Number {
  match self {
    :whole(factor) => Number.units(factor * 1_000_000_000)
    :exactly(factor) => factor
  }
}

// `limits` is the axis's bottom and how far above that its top is.
pub data Style { height: Length, scale: Scale, limits: (i8, Length)? }

// Draws every reading. The line routine is all that it shares with the real code.
pub fn Model.bitmap(self, query: Query, style: Style) -> Bitmap {
  var bitmap = Bitmap.blank(query.width, style.height)
  shown = @shown(query)
  if shown.is_empty() { return bitmap }
  values = shown.map(reading => @value_of(reading, style.scale.factor()))
  var sorted = copy values
  sorted.sort_with((a, b) => a.compare(b) < 0)
  one = Integer.from_int(10).pow(18)
  (bottom, span) = if style.limits is some((low, length)) {
    (one.mul_int(low), one.mul_int(length))
  } else {
    (sorted[0], sorted[sorted.size - 1].sub(sorted[0]))
  }

  pixels = List.filled_by(shown.size, at => {
    depth = bottom.add(span).sub(values[at])
    row = if span.is_zero() {
      style.height / 2
    } else if depth.sign() < 0 {
      0
    } else if depth.compare(span) > 0 {
      style.height - 1
    } else {
      depth.mul_int(style.height - 1).div_rounded(span, :half_up)?.to_int() else panic("it's a row")
    }

    Pixel { column: query.column_of(shown[at]), row }
  })

  for at, pixel in pixels {
    is_joined = at > 0 and @joins(query, shown[at - 1], shown[at])
    bitmap.draw(Line { from: if is_joined { pixels[at - 1] } else { pixel }, to: pixel })
  }

  bitmap
}
