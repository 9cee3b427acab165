// Turns a timeline into the summaries of its runs, reading as few blocks as it can.
import ./blocks { Block, BlockFile }
import ./pyramids { Pyramid }
import ./series { Reading }
import ./summaries { Summary }
import ./timelines { Cell, Timeline }
import ./traces { Span }

// What a plan took.
pub data Work {
  summaries_used: Int = 0,
  readings_summarized: Int = 0,
  blocks_read: Int = 0,
  stale_blocks: Int = 0,
  readings_used: Int = 0,
}

// Passes each run's summary to `emit`, in order of time. Each run is as long as it can be, so a
// column has only one unless a gap or an excluded period breaks it. Runs aren't collected, since a
// small enough `max_gap` makes one of every reading.
pub fn each_run<E>(
  pyramid: Pyramid,
  file: BlockFile,
  timeline: Timeline,
  emit: fn(Summary) fails E,
) -> Work {
  walk(pyramid, pyramid.loose_around(timeline.window), file, timeline, emit)
}

fn walk<E>(
  pyramid: Pyramid,
  loose_readings: [Reading],
  file: BlockFile,
  timeline: Timeline,
  emit: fn(Summary) fails E,
) -> Work {
  // A summary is used only if its whole block is in one column, and has no late reading in it.
  tested claim before Runs.add_block(block: block) {
    timeline.fits(block.summary) and every late in loose_readings {
      late.time < block.summary.first.time or late.time > block.summary.last.time
    }
  }

  var runs = Runs.new(timeline), unread = pyramid.roots().reversed()
  var loose = series.Cursor { rest: loose_readings }, reader = blocks.Reader.new(file)
  while unread.pop() is some(block) {
    summary = block.summary
    runs.add_readings(loose.take_before(summary.first.time), emit)
    runs.move_to(summary.first.time, emit)
    if not runs.cell.is_shown and timeline.hides(summary) { continue }

    is_stale = loose.rest.first() is some(late) and late.time <= summary.last.time
    if runs.cell_fits(summary) and not is_stale {
      runs.add_block(block, emit)

      // Most blocks just carry on the run of the one before.
      end = min(runs.cell.to, loose.rest.first()?.time else runs.cell.to)
      while unread.last() is some(next)
          and next.summary.last.time < end
          and not timeline.is_gap(next.summary.longest_step) {
        runs.add_block(next, emit)
        _ = unread.pop()
      }

      continue
    }

    runs.work.blocks_read += 1
    if is_stale { runs.work.stale_blocks += 1 }
    siblings = unread.size
    match reader.open(block, edit unread) {
      :leaf => runs.add_leaf(reader.trace.span(), loose.take_through(summary.last.time), emit)
      :parent => if needs_most_children(pyramid, timeline, block) {
        reader.read_ahead(unread[unread.size - 1], unread[siblings])
      }
    }
  }

  runs.add_readings(loose.rest, emit)
  runs.finish(emit)
  runs.work
}

// Whether it's quicker to read all of a parent's children at once. That's so if they're leaves, and
// a few columns start among them.
fn needs_most_children(pyramid: Pyramid, timeline: Timeline, parent: Block) -> Bool {
  length = parent.summary.last.time - parent.summary.first.time
  parent.reading_count / pyramid.shape.fanout / 2 < pyramid.shape.block_size
    and length * timeline.width > (timeline.window.to - timeline.window.from) * 2
}

// Joins readings and blocks, which come in order of time, into runs. It keeps the cell that it has
// reached, so that most of them are placed by one comparison.
type Runs { timeline: read Timeline, cell: Cell, unfinished: Summary? = none, work: Work = Work {} }

fn Runs.new(timeline: read Timeline) -> Runs {
  Runs { timeline, cell: timeline.cell_at(traces.moment_at(-(1 << 59))) }
}

// No reading that's added later may be before this time.
inline fn Runs.move_to<E>(edit self, time: Moment, emit: fn(Summary) fails E) {
  if time < @cell.to { return }
  @finish(emit)
  @cell = @timeline.cell_at(time)
}

// Whether the readings of a summary that starts in this cell are a run.
fn Runs.cell_fits(self, summary: Summary) -> Bool {
  @cell.is_shown and summary.last.time < @cell.to and not @timeline.is_gap(summary.longest_step)
}

inline fn Runs.add_block<E>(edit self, block: Block, emit: fn(Summary) fails E) {
  @work.summaries_used += 1
  @work.readings_summarized += block.reading_count
  @add(block.summary, emit)
}

inline fn Runs.add_readings<E>(edit self, readings: [Reading], emit: fn(Summary) fails E) {
  for reading in readings {
    @move_to(reading.time, emit)
    if not @cell.is_shown { continue }
    @work.readings_used += 1
    @add(Summary.of_one(reading), emit)
  }
}

// Adds a leaf's readings, with the late ones that belong among them or replace them.
fn Runs.add_leaf<E>(edit self, leaf: Span, late: [Reading], emit: fn(Summary) fails E) {
  var rest = leaf
  for reading in late {
    @add_span(rest.first(rest.count_before(reading.time)), emit)
    @add_readings([reading], emit)
    rest = rest.after(rest.count_before(reading.time + 1us))
  }

  @add_span(rest, emit)
}

fn Runs.add_span<E>(edit self, span: Span, emit: fn(Summary) fails E) {
  var rest = span
  while rest.size() > 0 {
    @move_to(rest.reading(0).time, emit)
    count = max(1, rest.count_before(@cell.to))
    if @cell.is_shown { @add_shown(rest.first(count), emit) }
    rest = rest.after(count)
  }
}

// Adds readings that are all in this cell.
fn Runs.add_shown<E>(edit self, span: Span, emit: fn(Summary) fails E) {
  @work.readings_used += span.size()
  summary = span.summary()
  if not @timeline.is_gap(summary.longest_step) { return @add(summary, emit) }

  for at in 0..span.size() { @add(Summary.of_one(span.reading(at)), emit) }
}

// Adds a run that's in this cell.
inline fn Runs.add<E>(edit self, next: Summary, emit: fn(Summary) fails E) {
  if edit @unfinished is some(run) and not @timeline.is_gap(next.first.time - run.last.time) {
    run = run.followed_by(next)
    return
  }

  @finish(emit)
  @unfinished = next
}

fn Runs.finish<E>(edit self, emit: fn(Summary) fails E) {
  if @unfinished.take() is some(run) { emit(run) }
}
