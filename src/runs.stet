// Joins readings and blocks, which come in order of time, into runs.
import ./blocks { Block }
import ./series { Reading, is_ascending }
import ./summaries { Summary }
import ./timelines { Cell, Timeline }
import ./traces { Span }

// What a plan took.
pub data Work {
  summaries_used: Int = 0,
  readings_summarized: Int = 0,
  blocks_read: Int = 0,
  stale_blocks: Int = 0,
  readings_used: Int = 0,
}

// It keeps the cell that it has reached, so that most readings and blocks are placed by one
// comparison. Nothing that's added later may be before `reached`, which is in microseconds.
pub type Runs {
  pub readonly timeline: read Timeline,
  pub readonly cell: Cell,
  unfinished: Summary? = none,
  pub work: Work = Work {},
  pub readonly reached: ProofOnly<Int>,
}
  claim @timeline.has_cell(@cell) and @cell.from.micros() <= @reached
  claim if @unfinished is some(run) {
    is_in_cell(@timeline, @cell, run) and run.last.time.micros() < @reached
  }

spec fn is_in_cell(timeline: Timeline, cell: Cell, summary: Summary) -> Bool {
  cell.is_shown
    and cell.from <= summary.first.time <= summary.last.time < cell.to
    and not timeline.is_gap(summary.longest_step)
}

pub spec fn Runs.is_before(self, time: Moment) -> Bool { @reached <= time.micros() }

pub spec fn Runs.can_take(self, readings: [Reading]) -> Bool {
  is_ascending(readings) and every reading in readings { @is_before(reading.time) }
}

// Whether it has gone no further than these readings, since it was `earlier`.
pub spec fn Runs.has_taken(self, earlier: Runs, readings: [Reading]) -> Bool {
  @reached <= earlier.reached or any reading in readings { @reached <= reading.time.micros() + 1 }
}

pub fn Runs.new(timeline: read Timeline) -> Runs {
  claim result.timeline == timeline and every time: Moment { result.is_before(time) }

  earliest = traces.moment_at(-(1 << 59))
  Runs { timeline, cell: timeline.cell_at(earliest), reached: proof_only(earliest.micros()) }
}

pub inline fn Runs.move_to<E>(edit self, time: Moment, emit: fn(Summary) fails E) {
  proved require @is_before(time)
  claim if succeeds {
    @reached == time.micros() and @cell.is_shown == @timeline.shows(time)
  }

  claim if succeeds and @cell.is_shown { time < @cell.to }

  @reached = proof_only(time.micros())
  if time < @cell.to { return }
  @finish(emit)
  @cell = @timeline.cell_at(time)
}

// Whether the readings of a summary that starts in this cell are a run.
pub fn Runs.cell_fits(self, summary: Summary) -> Bool {
  claim if result and @is_before(summary.first.time) and summary.first.time <= summary.last.time {
    @timeline.fits(summary)
  } by {
    timelines.what_a_cell_holds_fits(@timeline, @cell, summary)
  }

  @cell.is_shown and summary.last.time < @cell.to and not @timeline.is_gap(summary.longest_step)
}

pub inline fn Runs.add_block<E>(edit self, block: Block, emit: fn(Summary) fails E) {
  proved require @is_before(block.summary.first.time), is_in_cell(@timeline, @cell, block.summary)
  claim if succeeds {
    @reached == block.summary.last.time.micros() + 1 and @cell == old @cell
  }

  @work.summaries_used += 1
  @work.readings_summarized += block.reading_count
  @add(block.summary, emit)
}

pub inline fn Runs.add_readings<E>(edit self, readings: [Reading], emit: fn(Summary) fails E) {
  proved require @can_take(readings)
  claim if succeeds { @has_taken(old self, readings) }

  for at, reading in readings {
    invariant @has_taken(old self, readings[..at])

    @move_to(reading.time, emit)
    if not @cell.is_shown { continue }
    @work.readings_used += 1
    @add(Summary.of_one(reading), emit)
  }
}

// Adds a leaf's readings, with the late ones that belong among them or replace them.
pub fn Runs.add_leaf<E>(edit self, leaf: Span, late: [Reading], emit: fn(Summary) fails E) {
  proved require @can_take(leaf.items()), @can_take(late)
  claim if succeeds { @has_taken(old self, leaf.items() + late) }

  var rest = leaf
  for at, reading in late {
    invariant @can_take(rest.items()) and @can_take(late[at..])
    invariant every left in rest.items() { leaf.items().has(left) }
    invariant @has_taken(old self, leaf.items() + late)

    @add_span(rest.first(rest.count_before(reading.time)), emit)
    @add_readings([reading], emit)
    rest = rest.after(rest.count_through(reading.time))
  }

  @add_span(rest, emit)
}

fn Runs.add_span<E>(edit self, span: Span, emit: fn(Summary) fails E) {
  proved require @can_take(span.items())
  claim if succeeds { @has_taken(old self, span.items()) }

  var rest = span
  while rest.size() > 0 {
    invariant @can_take(rest.items()) and @has_taken(old self, span.items())
    invariant every left in rest.items() { span.items().has(left) }

    @move_to(rest.reading(0).time, emit)
    count = max(1, rest.count_before(@cell.to))
    if @cell.is_shown { @add_shown(rest.first(count), emit) }
    rest = rest.after(count)
  }
}

// Adds readings that are all in this cell.
fn Runs.add_shown<E>(edit self, span: Span, emit: fn(Summary) fails E) {
  proved require @can_take(span.items()), @cell.is_shown
  proved require every reading in span.items() { reading.time < @cell.to }
  claim if succeeds { @has_taken(old self, span.items()) }

  @work.readings_used += span.size()
  summary = span.summary()
  if not @timeline.is_gap(summary.longest_step) { return @add(summary, emit) }

  for at in 0..span.size() {
    invariant @has_taken(old self, span.items()[..at]) and @cell == old @cell

    @add(Summary.of_one(span.reading(at)), emit)
  }
}

// Adds a run that's in this cell.
inline fn Runs.add<E>(edit self, next: Summary, emit: fn(Summary) fails E) {
  proved require @is_before(next.first.time), is_in_cell(@timeline, @cell, next)
  claim if succeeds {
    @reached == next.last.time.micros() + 1 and @cell == old @cell
  }

  if edit @unfinished is some(run) and not @timeline.is_gap(next.first.time - run.last.time) {
    run = run.followed_by(next)
  } else {
    @finish(emit)
    @unfinished = next
  }

  @reached = proof_only(next.last.time.micros() + 1)
}

pub fn Runs.finish<E>(edit self, emit: fn(Summary) fails E) {
  claim @unfinished is none

  if @unfinished.take() is some(run) { emit(run) }
}
