// Turns a timeline into the summaries of its runs, reading as few blocks as it can.
import ./blocks { Block, BlockFile }
import ./pyramids { Pyramid }
import ./series { Reading }
import ./summaries { Summary }
import ./timelines { Timeline }

// What a plan took.
pub data Work {
  summaries_used: Int = 0,
  readings_summarized: Int = 0,
  blocks_read: Int = 0,
  stale_blocks: Int = 0,
  readings_used: Int = 0,
}

type Choice = skip | use_summary | descend

fn choose(pyramid: Pyramid, timeline: Timeline, summary: Summary) -> Choice {
  if timeline.hides(summary) { return :skip }
  if timeline.fits(summary) and not pyramid.is_stale(summary) { :use_summary } else { :descend }
}

// Passes each run's summary to `emit`, in order of time. Each run is as long as it can be, so a
// column has only one unless a gap or an excluded period breaks it. Runs aren't collected, since a
// small enough `max_gap` makes one of every reading.
pub fn each_run<E>(
  pyramid: Pyramid,
  file: BlockFile,
  timeline: Timeline,
  emit: fn(Summary) fails E,
) -> Work {
  // A summary is used only if its whole block is in one column, and has no late reading in it.
  claim before Runs.add_block(block: block) {
    timeline.fits(block.summary) and every late in pyramid.loose {
      late.time < block.summary.first.time or late.time > block.summary.last.time
    }
  }

  var runs = Runs { timeline }, unread = pyramid.roots().reversed()
  var loose = series.Cursor { rest: pyramid.loose }
  while unread.pop() is some(block) {
    runs.add_readings(loose.take_before(block.summary.first.time), emit)
    match choose(pyramid, timeline, block.summary) {
      :skip => {}
      :use_summary => runs.add_block(block, emit)
      :descend => {
        runs.work.blocks_read += 1
        if pyramid.is_stale(block.summary) { runs.work.stale_blocks += 1 }
        match file.read(block) {
          :children(children) => unread.append(children.reversed())
          :readings(readings) => {
            late = loose.take_through(block.summary.last.time)
            runs.add_readings(series.merge(readings, late), emit)
          }
        }
      }
    }
  }

  runs.add_readings(loose.rest, emit)
  if runs.unfinished is some(run) { emit(run) }
  runs.work
}

// Joins readings and blocks, which come in order of time, into runs.
type Runs { timeline: read Timeline, unfinished: Summary? = none, work: Work = Work {} }

fn Runs.add_block<E>(edit self, block: Block, emit: fn(Summary) fails E) {
  @work.summaries_used += 1
  @work.readings_summarized += block.reading_count
  @add(block.summary, emit)
}

fn Runs.add_readings<E>(edit self, readings: [Reading], emit: fn(Summary) fails E) {
  for reading in readings {
    if not @timeline.shows(reading.time) { continue }
    @work.readings_used += 1
    @add(Summary.of_one(reading), emit)
  }
}

fn Runs.add<E>(edit self, next: Summary, emit: fn(Summary) fails E) {
  if @unfinished is some(run) {
    longer = run.followed_by(next)
    if @timeline.fits(longer) {
      @unfinished = longer
      return
    }

    emit(run)
  }

  @unfinished = next
}
