import big
import random
import system { FakeDisk }
import ./axes { Limits, Number }
import ./blocks { Block, BlockFile }
import ./model { Arrival, Batch, Entry, Model, Query, Style }
import ./pyramids { Shape }
import ./samples { each_second, reading_at, second, seconds }
import ./series { Reading }
import ./timelines { Period }

with Fs, Disk, FileInfo, FileControl = FakeDisk.new()

type Tiny = Int where 2 <= it <= 4
type MaxLate = Int where 0 <= it <= 12
type Step = add(Batch) | refresh | compact | log(Entry)

fn number(whole: Int) -> Number { Number.units(whole * 1_000_000_000) }

fn request_for(query: Query, style: Style) -> Request {
  Request {
    from: second(query.from),
    to: second(query.from + query.length),
    width: query.width,
    height: style.height,
    max_gap: query.max_gap.map(limit => limit * 1s),
    excluded: query.excluded.map(((from, length)) => seconds(from, from + length)),
    fill: query.fill.map(fill => i32(fill)),
    factor: style.scale.factor(),
    limits: style.limits.map(((bottom, span)) => Limits {
      bottom: number(bottom),
      top: number(Int(bottom) + span),
    }),
  }
}

// The proof of the planner supposes this of the file: that each block holds the readings from its
// first time to its last, and has their summary. Returns those readings.
fn readings_under(file: BlockFile, block: Block) -> List<Reading> {
  readings = match file.read(block) {
    :readings(own) => own
    :children(children) => children.flat_map(child => readings_under(file, child))
  }

  expect readings == series.in_order(readings) and block.summary == summaries.summarize(readings)
  readings
}

fn all_readings(store: Store) -> List<Reading> {
  stored = store.pyramid.roots().flat_map(root => readings_under(store.file, root))
  series.in_order(stored + store.pyramid.late.all() + store.pyramid.recent)
}

fn add_to_store(readings: [Reading]) {
  stores.change("s", :add, (edit store, edit findings) => {
    store.pyramid.add(edit store.file, readings, edit findings)
  })
}

fn check_against_model(shape: Shape, steps: [Step], query: Query, style: Style) {
  var expected = Model {}
  stores.create("s", shape)
  for step in steps {
    match step {
      :add(batch) => add_to_store(expected.add(batch))
      :refresh => stores.change("s", :refresh, (edit store, edit findings) => {
        store.pyramid.refresh(edit store.file, edit findings)
      })
      :compact => stores.compact("s")
      :log(entry) => _ = stores.amend_log("s", expected.log(entry))
    }

    store = stores.open("s")
    expect all_readings(store) == expected.readings()
    request = request_for(query, style)
    check_chart(store, request, expected, query, style)
    check_chart(
      store,
      Request { ..request, is_raw: true },
      Model { values: expected.values },
      query,
      style,
    )
  }
}

// Reads a decimal, in billionths of billionths.
fn units_in(text: Str) -> big.Integer {
  (whole, fraction) = text.cut('.')
  big.Integer.parse_decimal(whole + (fraction else "").pad_end(18, '0')) else panic("it's a number")
}

fn check_chart(store: Store, request: Request, expected: Model, query: Query, style: Style) {
  var points = List<Point>()
  chart = draw(store, request, point => points.push(point))
  expect chart.bitmap.to_pbm() == expected.bitmap(query, style).to_pbm()
  expect chart.matches_every_reading(store, request)
  expect points.size <= 4 * expected.runs(query).size
  expect points.map(point => (point.time, units_in(axes.format(point.value))))
    == expected.points(query).map(key => (key.time, expected.value_of(key, style.scale.factor())))

  var streamed = List<Point>()
  expect draw(store, request, max_kept_runs: 1, point => streamed.push(point)) == chart
  expect streamed == points
  if request.fill is none { return }

  // Excluding each fill value's microsecond by hand gives the same strokes, axis and pixels.
  fills = expected.readings().filter(reading => request.fill == reading.value)
  periods = fills.map(fill => Period { from: fill.time, to: fill.time + 1us })
  by_hand = Request { ..request, fill: none, excluded: request.excluded + periods }
  var same_points = List<Point>()
  same = draw(store, by_hand, point => same_points.push(point))
  expect same_points == points and same.view.axis == chart.view.axis and same.bitmap == chart.bitmap
}

test "after each change, the bitmap is the one that every reading gives" (
  block_size: Tiny,
  fanout: Tiny,
  max_late: MaxLate,
  start: [i8; 40],
  steps: List<Step>,
  query: Query,
  style: Style,
) {
  shape = Shape { block_size, fanout, max_late }
  check_against_model(shape, [Step.add(:steady(start))] + steps, query, style)
}

// Generated values lean toward small ones, which seldom put a whole block in a column.
test "a chart is the model's with many blocks, gaps, late readings and calibrations in a column" (
  seed: u64,
) {
  var rng = random.new(seed), steps = List<Step>()
  for size in [30, 4, 4, 4] {
    arrivals =
      List.filled_by(size, _ => Arrival { second: rng.below(60), value: i8(rng.below(100)) })
    steps.push(:add(:scattered(arrivals)))
  }

  for _ in 0..3 {
    factor = Number.units((1 + rng.below(4)) * (1 - 2 * rng.below(2)) * 250_000_000)
    steps.push(:log(:calibrate(rng.below(60), factor, i32(rng.below(100)))))
  }

  query = Query {
    from: rng.below(5),
    length: 50 + rng.below(10),
    width: 1 + rng.below(6),
    max_gap: 1 + rng.below(4),
    excluded: [(rng.below(60), 1 + rng.below(6))],
  }

  style = Style { height: 80, scale: :whole(each(1, -2)), limits: none }
  shape = Shape { block_size: 2, fanout: 2, max_late: 100 }
  check_against_model(shape, steps + [Step.refresh, :compact], query, style)
}

test "a chart is the model's with dropouts, which late readings make and mend" (seed: u64) {
  // The fill value may be the lowest count, the highest, or between them.
  var rng = random.new(seed), values = List<i8>()
  fill = i8(rng.below(5))
  while values.size < 60 {
    values.grow_by(rng.below(12), fill)
    for _ in 0..rng.below(12) { values.push(i8(rng.below(5))) }
  }

  late = List.filled_by(6, _ => Arrival { second: rng.below(60), value: i8(rng.below(5)) })
  steps: List<Step> = [
    :add(:steady(values)),
    :add(:scattered(late)),
    :log(:calibrate(rng.below(60), -2, i32(rng.below(5)))),
    :log(:exclude(rng.below(60), 1 + rng.below(6))),
    :refresh,
  ]

  query = Query {
    from: rng.below(5),
    length: 50 + rng.below(30),
    width: 1 + rng.below(6),
    max_gap: none,
    excluded: [],
    fill,
  }

  shape = Shape { block_size: 2 + rng.below(5), fanout: 2, max_late: 100 }
  check_against_model(shape, steps, query, Style { height: 20, scale: :whole(-1), limits: none })
}

test "a chart is the model's with the largest and the smallest factors and zeros" {
  factors = [Int.min_value(), -1, 1, Int.max_value()].map(units => Number.units(units))
  var steps: List<Step> = [:add(:steady(List.filled_by(16, n => i8(n % 3 - 1))))]
  for at, factor in factors {
    steps.push(:log(:calibrate(4 * at, factor, i32.min_value())))
    steps.push(:log(:calibrate(4 * at + 2, factor, i32.max_value())))
  }

  query = Query { from: 0, length: 16, width: 3, max_gap: none, excluded: [] }
  style = Style { height: 80, scale: :exactly(each(factors)), limits: each(none, (-40, 80)) }
  check_against_model(Shape { block_size: 2, fanout: 2, max_late: 9 }, steps, query, style)
}

test "a chart that lacks a spike doesn't match" {
  stores.create("s", Shape { block_size: 2, fanout: 2, max_late: 9 })
  add_to_store(each_second([0, 1, 0, 1]))
  query = Query { from: 0, length: 4, width: 1, max_gap: none, excluded: [] }
  request = request_for(query, Style { height: 10, scale: :whole(1), limits: (0, 9) })
  chart = draw(stores.open("s"), request, _ => {})

  add_to_store([reading_at(2, 9)])
  expect not chart.matches_every_reading(stores.open("s"), request)
}

test "a chart whose axes weren't fitted to the readings doesn't match, even with the same pixels" {
  stores.create("s", Shape { block_size: 2, fanout: 2, max_late: 9 })
  add_to_store(each_second([0, 9, 0, 1]))
  (store, request) = (stores.open("s"), Request { width: 1, height: 2 })
  right = draw(store, request, _ => {})
  expect right.matches_every_reading(store, request)

  wrong_request = each(
    Request { ..request, limits: Limits { bottom: 0, top: 1 } },
    Request { ..request, limits: Limits { bottom: -0.000_000_001, top: 9 } },
    Request { ..request, from: second(-1) },
    Request { ..request, to: second(3) },
  )

  wrong = draw(store, wrong_request, _ => {})
  expect wrong.bitmap == right.bitmap and not wrong.matches_every_reading(store, request)

  var misfitted = copy right
  misfitted.view.axis.edges =
    :fitted(each(Extent.between(0, axes.whole(1)), Extent.between(-1, axes.whole(9))))
  expect not misfitted.matches_every_reading(store, request)
}
