// Turns a timeline into the summaries of its runs, reading as few blocks as it can.
import ./blocks { Block, BlockFile }
import ./pyramids { Pyramid }
import ./series { Reading }
import ./summaries { Summary }
import ./timelines { Cell, Timeline }

// What a plan took.
pub data Work {
  summaries_used: Int = 0,
  readings_summarized: Int = 0,
  blocks_read: Int = 0,
  stale_blocks: Int = 0,
  readings_used: Int = 0,
}

// Passes each run's summary to `emit`, in order of time. Each run is as long as it can be, so a
// column has only one unless a gap or an excluded period breaks it. Runs aren't collected, since a
// small enough `max_gap` makes one of every reading.
pub fn each_run<E>(
  pyramid: Pyramid,
  file: BlockFile,
  timeline: Timeline,
  emit: fn(Summary) fails E,
) -> Work {
  // A summary is used only if its whole block is in one column, and has no late reading in it.
  tested claim before Runs.add_block(block: block) {
    timeline.fits(block.summary) and every late in pyramid.loose {
      late.time < block.summary.first.time or late.time > block.summary.last.time
    }
  }

  var runs = Runs.new(timeline), unread = pyramid.roots().reversed()
  var loose = series.Cursor { rest: pyramid.loose }
  while unread.pop() is some(block) {
    summary = block.summary
    runs.add_readings(loose.take_before(summary.first.time), emit)
    runs.move_to(summary.first.time, emit)
    if not runs.cell.is_shown and timeline.hides(summary) { continue }

    is_stale = loose.rest.first() is some(late) and late.time <= summary.last.time
    if runs.cell_fits(summary) and not is_stale {
      runs.add_block(block, emit)
      continue
    }

    runs.work.blocks_read += 1
    if is_stale { runs.work.stale_blocks += 1 }
    match file.read(block) {
      :children(children) => unread.append(children.reversed())
      :readings(readings) =>
        runs.add_readings(series.merge(readings, loose.take_through(summary.last.time)), emit)
    }
  }

  runs.add_readings(loose.rest, emit)
  runs.finish(emit)
  runs.work
}

// Joins readings and blocks, which come in order of time, into runs. It keeps the cell that it has
// reached, so that most of them are placed by one comparison.
type Runs { timeline: read Timeline, cell: Cell, unfinished: Summary? = none, work: Work = Work {} }

fn Runs.new(timeline: read Timeline) -> Runs {
  Runs { timeline, cell: timeline.cell_from(timeline.window.from - forever) }
}

// No reading that's added later may be before this time.
inline fn Runs.move_to<E>(edit self, time: Moment, emit: fn(Summary) fails E) {
  if time < @cell.to { return }
  @finish(emit)
  @cell = @timeline.cell_from(time)
}

// Whether the readings of a summary that starts in this cell are a run.
fn Runs.cell_fits(self, summary: Summary) -> Bool {
  @cell.is_shown and summary.last.time < @cell.to and not @timeline.is_gap(summary.longest_step)
}

fn Runs.add_block<E>(edit self, block: Block, emit: fn(Summary) fails E) {
  @work.summaries_used += 1
  @work.readings_summarized += block.reading_count
  @add(block.summary, emit)
}

inline fn Runs.add_readings<E>(edit self, readings: [Reading], emit: fn(Summary) fails E) {
  for reading in readings {
    @move_to(reading.time, emit)
    if not @cell.is_shown { continue }
    @work.readings_used += 1
    @add(Summary.of_one(reading), emit)
  }
}

// Adds a run that's in this cell.
inline fn Runs.add<E>(edit self, next: Summary, emit: fn(Summary) fails E) {
  if edit @unfinished is some(run) and not @timeline.is_gap(next.first.time - run.last.time) {
    run = run.followed_by(next)
    return
  }

  @finish(emit)
  @unfinished = next
}

fn Runs.finish<E>(edit self, emit: fn(Summary) fails E) {
  if @unfinished.take() is some(run) { emit(run) }
}
