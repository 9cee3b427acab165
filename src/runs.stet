// Joins readings and blocks, which come in order of time, into runs.
import ./blocks { Block }
import ./divisions { divide }
import ./ledger { Sources }
import ./series { Reading, is_ascending, is_kept }
import ./summaries { Summary }
import ./timelines { Cell, Timeline }
import ./traces { Span }

// What a plan took. Fill values don't count as used.
pub data Work {
  summaries_used: Int = 0,
  readings_summarized: Int = 0,
  blocks_read: Int = 0,
  stale_blocks: Int = 0,
  readings_used: Int = 0,
}

// It keeps the cell that it has reached, so that most readings and blocks are placed by one
// comparison. Nothing that's added later may be before `reached`, which is in microseconds.
pub type Runs {
  pub readonly timeline: read Timeline,
  pub readonly cell: Cell,
  pub readonly unfinished: Summary? = none,
  pub work: Work = Work {},
  pub readonly reached: ProofOnly<Int>,
  pub readonly sources: ProofOnly<Sources> = proof_only(Sources {}),
  pub readonly passed: ProofOnly<List<Summary>> = proof_only([]),  // to `emit`
}
  // The runs summarize just what went into them, and none has fill values among other readings.
  claim every readings: List<Reading> {
    if @sources.make_up(readings) { divide(all_runs(@passed, @unfinished), readings) }
  }
  claim every readings: List<Reading> {
    if @sources.make_up(readings) {
      @timeline.keeps_fill_apart(all_runs(@passed, @unfinished), readings)
    }
  }
  claim @sources.are_before(@reached)
  claim every run in @passed { @timeline.fits(run) and run.last.time.micros() < @reached }
  claim @timeline.has_cell(@cell) and @cell.from.micros() <= @reached
  claim if @unfinished is some(run) {
    is_in_cell(@timeline, @cell, run) and run.last.time.micros() < @reached
  }

spec fn all_runs(passed: [Summary], unfinished: Summary?) -> [Summary] {
  if unfinished is some(run) { passed + [run] } else { passed }
}

spec fn is_in_cell(timeline: Timeline, cell: Cell, summary: Summary) -> Bool {
  cell.is_shown
    and cell.from <= summary.first.time <= summary.last.time < cell.to
    and not timeline.is_gap(summary.longest_step)
}

pub spec fn Runs.is_before(self, time: Moment) -> Bool { @reached <= time.micros() }

pub spec fn Runs.can_take(self, readings: [Reading]) -> Bool {
  is_ascending(readings) and every reading in readings { @is_before(reading.time) }
}

// Whether it has used just the shown ones of these readings since it was `earlier`, and has gone no
// further than they do.
pub spec fn Runs.has_taken(self, earlier: Runs, readings: [Reading]) -> Bool {
  @sources.blocks == earlier.sources.blocks
    and (every reading: Reading {
      @sources.readings.has(reading)
        == (earlier.sources.readings.has(reading)
          or (readings.has(reading) and earlier.timeline.shows(reading.time)))
    })
    and (@reached <= earlier.reached
      or any reading in readings { @reached <= reading.time.micros() + 1 })
}

pub fn Runs.new(timeline: read Timeline) -> Runs {
  claim result.sources == Sources {}
  claim result.timeline == timeline and every time: Moment { result.is_before(time) }

  earliest = traces.moment_at(-(1 << 59))
  Runs { timeline, cell: timeline.cell_at(earliest), reached: proof_only(earliest.micros()) }
}

pub inline fn Runs.move_to<E>(edit self, time: Moment, emit: fn(Summary) fails E) {
  proved require @is_before(time)
  claim if succeeds {
    @reached == time.micros() and @cell.is_shown == @timeline.shows(time)
  }

  claim if succeeds and @cell.is_shown { time < @cell.to }
  claim @sources == old @sources

  @reached = proof_only(time.micros())
  if time < @cell.to { return }
  @finish(emit)
  @cell = @timeline.cell_at(time)
}

// Whether the readings of a summary that starts in this cell are sure to be a run.
pub fn Runs.cell_fits(self, summary: Summary) -> Bool {
  claim if result and @is_before(summary.first.time) and summary.first.time <= summary.last.time {
    @timeline.fits(summary)
  } by {
    timelines.what_a_cell_holds_fits(@timeline, @cell, summary)
  }

  @cell.is_shown
    and summary.last.time < @cell.to
    and not @timeline.is_gap(summary.longest_step)
    and not @timeline.may_mix(summary)
}

pub inline fn Runs.add_block<E>(edit self, block: Block, emit: fn(Summary) fails E) {
  proved require @is_before(block.summary.first.time), is_in_cell(@timeline, @cell, block.summary)
  proved require not @timeline.may_mix(block.summary)
  claim if succeeds {
    @reached == block.summary.last.time.micros() + 1 and @cell == old @cell
  }

  claim if succeeds { @sources == (old @sources).followed_by(block.summary, []) }

  if not @timeline.is_fill(block.summary.first) {
    @work.summaries_used += 1
    @work.readings_summarized += block.reading_count
  }

  @add(block.summary, proof_only([]), emit)
}

pub inline fn Runs.add_readings<E>(edit self, readings: [Reading], emit: fn(Summary) fails E) {
  proved require @can_take(readings)
  claim if succeeds { @has_taken(old self, readings) }

  for reading in readings {
    @move_to(reading.time, emit)
    if not @cell.is_shown { continue }
    if not @timeline.is_fill(reading) { @work.readings_used += 1 }
    @add(Summary.of_one(reading), proof_only([reading]), emit)
  }
}

// Adds a leaf's readings, with the late ones that belong among them or replace them.
pub fn Runs.add_leaf<E>(edit self, leaf: Span, late: [Reading], emit: fn(Summary) fails E) {
  proved require @can_take(leaf.items()), @can_take(late)
  claim if succeeds { @has_taken(old self, series.merged(leaf.items(), late)) }

  var rest = leaf
  spec var done: [Reading] = []
  for at, reading in late {
    invariant @can_take(rest.items()) and @can_take(late[at..]) and @has_taken(old self, done)
    invariant every other: Reading {
      (done.has(other) or rest.items().has(other))
        == is_kept(other, leaf.items().has(other), late[..at])
    }

    // The latest late reading divides what's done from what's left.
    invariant every other in done { at > 0 and other.time <= late[at - 1].time }

    // All that's left comes after it.
    invariant every other in rest.items() { at == 0 or other.time > late[at - 1].time }

    earlier = rest.first(rest.count_before(reading.time))
    @add_span(earlier, emit)
    @add_readings([reading], emit)
    rest = rest.after(rest.count_through(reading.time))
    spec done = done + earlier.items() + [reading]
  }

  @add_span(rest, emit)
}

fn Runs.add_span<E>(edit self, span: Span, emit: fn(Summary) fails E) {
  proved require @can_take(span.items())
  claim if succeeds { @has_taken(old self, span.items()) }

  var rest = span
  while rest.size() > 0 {
    spec done = span.items().size - rest.items().size

    invariant done >= 0 and rest.items() == span.items()[done..]
    invariant @can_take(rest.items()) and @has_taken(old self, span.items()[..done])

    @move_to(rest.reading(0).time, emit)
    var count = max(1, rest.count_before(@cell.to))
    if @timeline.fill is some(fill) { count = rest.first(count).count_alike(fill) }
    prove every reading in rest.items()[..count] { @timeline.shows(reading.time) == @cell.is_shown }
    if @cell.is_shown { @add_shown(rest.first(count), emit) }
    rest = rest.after(count)
  }
}

// Adds readings that are all in this cell, and of which all or none are fill values.
fn Runs.add_shown<E>(edit self, span: Span, emit: fn(Summary) fails E) {
  proved require @can_take(span.items()), @cell.is_shown
  proved require every reading in span.items() { reading.time < @cell.to }
  proved require @timeline.is_unmixed(span.items())
  claim if succeeds { @has_taken(old self, span.items()) }

  summary = span.summary()
  if not @timeline.is_fill(summary.first) { @work.readings_used += span.size() }
  if not @timeline.is_gap(summary.longest_step) {
    return @add(summary, proof_only(span.items()), emit)
  }

  for at in 0..span.size() {
    invariant @has_taken(old self, span.items()[..at]) and @cell == old @cell

    reading = span.reading(at)
    @add(Summary.of_one(reading), proof_only([reading]), emit)
  }
}

// Adds a run that's in this cell. It's the summary of `own`, unless it's a stored one.
inline fn Runs.add<E>(
  edit self,
  next: Summary,
  own: ProofOnly<List<Reading>>,
  emit: fn(Summary) fails E,
) {
  proved require @is_before(next.first.time), is_in_cell(@timeline, @cell, next)
  proved require own.size == 0 or next.describes(own)
  proved require if own.size == 0 { not @timeline.may_mix(next) } else { @timeline.is_unmixed(own) }
  claim if succeeds {
    @reached == next.last.time.micros() + 1 and @cell == old @cell
  }

  claim if succeeds { @sources == (old @sources).followed_by(next, own) }

  if @unfinished is some(run) and not carries_on(@timeline, run, next) { @finish(emit) }

  proof runs_go_on(@sources, @passed, @unfinished, next, own)
  proof fill_stays_apart(@timeline, @sources, @passed, @unfinished, next, own)
  if edit @unfinished is some(run) { run = run.followed_by(next) } else { @unfinished = next }
  @sources = proof_only(@sources.followed_by(next, own))
  @reached = proof_only(next.last.time.micros() + 1)
}

// Whether two runs that follow each other in one cell are parts of the same one.
inline fn carries_on(timeline: Timeline, run: Summary, next: Summary) -> Bool {
  not timeline.is_gap(next.first.time - run.last.time)
    and timeline.is_fill(next.first) == timeline.is_fill(run.first)
}

proof fn runs_go_on(
  sources: Sources,
  passed: [Summary],
  unfinished: Summary?,
  next: Summary,
  own: [Reading],
) {
  require every readings: List<Reading> {
    if sources.make_up(readings) { divide(all_runs(passed, unfinished), readings) }
  }

  require sources.are_before(next.first.time.micros()), next.first.time <= next.last.time
  require every run in all_runs(passed, unfinished) { run.last.time < next.first.time }
  require own.size == 0 or next.describes(own)
  claim every readings: List<Reading> {
    if sources.followed_by(next, own).make_up(readings) {
      divide(passed + [unfinished?.followed_by(next) else next], readings)
    }
  } by {
    earlier = divisions.earlier_than(next.first.time, readings)
    later = divisions.within(next, readings)
    ledger.latest_comes_off(sources, next, own, readings)
    if unfinished is some(run) {
      divisions.last_part_grows(passed, run, earlier, next, later)
    } else {
      divisions.part_goes_on(passed, earlier, next, later)
    }
  }
}

proof fn fill_stays_apart(
  timeline: Timeline,
  sources: Sources,
  passed: [Summary],
  unfinished: Summary?,
  next: Summary,
  own: [Reading],
) {
  spec runs = all_runs(passed, unfinished)

  require every readings: List<Reading> {
    if sources.make_up(readings) {
      divide(runs, readings) and timeline.keeps_fill_apart(runs, readings)
    }
  }

  require sources.are_before(next.first.time.micros()), next.first.time <= next.last.time
  require every run in runs { run.last.time < next.first.time }
  require if own.size == 0 {
    not timeline.may_mix(next)
  } else {
    next.describes(own) and timeline.is_unmixed(own)
  }

  require if unfinished is some(run) { timeline.is_fill(run.first) == timeline.is_fill(next.first) }

  claim every readings: List<Reading> {
    if sources.followed_by(next, own).make_up(readings) {
      timeline.keeps_fill_apart(passed + [unfinished?.followed_by(next) else next], readings)
    }
  } by {
    ledger.latest_comes_off(sources, next, own, readings)
  }
}

// This is the only place where a run is passed on.
pub fn Runs.finish<E>(edit self, emit: fn(Summary) fails E) {
  claim @unfinished is none and @sources == old @sources

  run = @unfinished.take() else return
  proof timelines.what_a_cell_holds_fits(@timeline, @cell, run)
  @passed = proof_only(@passed + [run])
  emit(run)
}
