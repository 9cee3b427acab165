// Turns a timeline into the summaries of its runs, reading as few blocks as it can.
part planner_lemmas

import ./blocks { Block, BlockFile, opened_blocks_hold }
import ./divisions { divide, matches }
import ./pyramids { Pyramid }
import ./runs { Runs, Work }
import ./series { Reading, is_ascending, is_kept }
import ./summaries { Summary }
import ./timelines { Timeline }

// `runs` are the ones that were passed on.
pub data Planned { work: Work, runs: ProofOnly<List<Summary>> }

// Whether `shown` is all that the timeline shows of a pyramid whose blocks hold `stored`.
pub spec fn is_all_shown(
  shown: [Reading],
  timeline: Timeline,
  pyramid: Pyramid,
  stored: [Reading],
) -> Bool {
  is_ascending(shown) and every reading: Reading {
    shown.has(reading) == (timeline.shows(reading.time) and pyramid.has(stored, reading))
  }
}

// Passes each run's summary to `emit`, in order of time. Each run is as long as it can be, so a
// column has only one unless a gap, an excluded period, a calibration or a fill value splits it.
// Runs aren't collected, since a small enough `max_gap` makes one of every reading.
pub fn each_run<E>(
  pyramid: Pyramid,
  file: BlockFile,
  timeline: Timeline,
  emit: fn(Summary) fails E,
) -> Planned {
  // A summary is used only if its whole block is in one column, and has no late reading in it.
  claim before Runs.add_block(block: block) {
    timeline.fits(block.summary) and every late: Reading {
      if pyramid.has_loose(late) { not block.summary.spans(late.time) }
    }
  }

  // Each shown reading is in just one run, and each run has the right summary of its readings.
  // Fill values are in runs of their own.
  claim if succeeds {
    every run in result.runs { timeline.fits(run) }
  }

  claim every stored: List<Reading> {
    every shown: List<Reading> {
      if succeeds
          and pyramid.has_in_blocks(stored)
          and opened_blocks_hold(stored)
          and is_all_shown(shown, timeline, pyramid, stored) {
        divide(result.runs, shown) and timeline.keeps_fill_apart(result.runs, shown)
      }
    }
  }

  nearby = pyramid.loose_around(timeline.window)
  var walk = Walk.new(pyramid, timeline, nearby), reader = blocks.Reader.new(file)
  while walk.unread.last()?.summary is some(summary) {
    invariant walk.is_on_course(pyramid, timeline, nearby)

    walk.reach_next(emit)
    if not walk.runs.cell.is_shown and timeline.hides(summary) {
      walk.skip_next()
    } else if walk.runs.cell_fits(summary) and not walk.is_stale(summary) {
      walk.use_summaries(emit)
    } else {
      walk.open_next(pyramid, edit reader, emit)
    }
  }

  walk.finish(emit)
  proof all_is_used(walk, pyramid)
  Planned { work: walk.runs.work, runs: walk.runs.passed }
}

// The next block is the last of `unread`. `nearby` is the readings that are in no block, as far as
// the window needs them, and `loose` has those that it hasn't come to.
type Walk {
  runs: Runs,
  unread: List<Block>,
  loose: series.Cursor,
  nearby: ProofOnly<List<Reading>>,
}

fn Walk.new(pyramid: Pyramid, timeline: read Timeline, nearby: [Reading]) -> Walk {
  proved require is_ascending(nearby)
  claim result.is_ready() and result.runs.timeline == timeline and result.nearby == nearby
  claim every stored: List<Reading> {
    if pyramid.has_in_blocks(stored) { result.accounts_for(stored) }
  }

  unread = pyramid.roots().reversed()
  proof roots_have_all(pyramid, unread)
  Walk {
    runs: Runs.new(timeline),
    unread,
    loose: series.Cursor { rest: nearby },
    nearby: proof_only(nearby),
  }
}

// Adds the loose readings that come before the next block.
inline fn Walk.reach_next<E>(edit self, emit: fn(Summary) fails E) {
  proved require @is_ready(), @unread.size > 0
  claim if succeeds {
    @follows(old self) and @unread == old @unread and @is_at_next()
  }

  start = @unread[@unread.size - 1].summary.first.time
  @runs.add_readings(@loose.take_before(start), emit)
  @runs.move_to(start, emit)
}

inline fn Walk.skip_next(edit self) {
  proved require @is_ready(), @unread.last() is some(next) and @runs.timeline.hides(next.summary)
  claim @follows(old self)

  _ = @unread.pop()
}

// Whether a loose reading is in the next block's time.
inline fn Walk.is_stale(self, next: Summary) -> Bool {
  @loose.rest.first() is some(late) and late.time <= next.last.time
}

// Uses the next block's summary, and those after it that just carry on its run, as most do.
inline fn Walk.use_summaries<E>(edit self, emit: fn(Summary) fails E) {
  proved require @is_ready()
  proved require @unread.last() is some(next)
    and @runs.cell_fits(next.summary)
    and not @is_stale(next.summary)

  // It uses at least one, or the walk would never end.
  claim if succeeds { @follows(old self) and @unread.size < old @unread.size }
  claim before Runs.add_block(block: block) {
    is_usable(block.summary, (old @runs).timeline, old @nearby)
  }

  // Looking for fill values in the loop below would slow the charts that have none.
  if @runs.timeline.fill is not none {
    @runs.add_block(@unread[@unread.size - 1], emit)
    _ = @unread.pop()
    return
  }

  end = min(@runs.cell.to, @loose.rest.first()?.time else @runs.cell.to)
  while @unread.last() is some(next)
      and next.summary.last.time < end
      and not @runs.timeline.is_gap(next.summary.longest_step) {
    invariant @follows(old self) and @runs.cell == old @runs.cell and @loose == old @loose
    invariant @unread == old @unread or @unread.size < old @unread.size

    prove @runs.cell_fits(next.summary) and is_usable(next.summary, @runs.timeline, @nearby)
    @runs.add_block(next, emit)
    _ = @unread.pop()
  }
}

// Puts the next block's children in its place, or adds its readings.
inline fn Walk.open_next<E>(
  edit self,
  pyramid: Pyramid,
  edit reader: blocks.Reader,
  emit: fn(Summary) fails E,
) {
  proved require @is_ready(), @is_at_next()
  claim if succeeds { @is_ready() and @has_same_goal(old self) }
  claim every stored: List<Reading> {
    if succeeds and (old self).accounts_for(stored) and opened_blocks_hold(stored) {
      @accounts_for(stored)
    }
  }

  block = @unread.pop() else panic("there's a next block")
  @runs.work.blocks_read += 1
  if @is_stale(block.summary) { @runs.work.stale_blocks += 1 }
  siblings = @unread.size
  match reader.open(block, edit @unread) {
    :leaf => {
      late = @loose.take_through(block.summary.last.time)
      @runs.add_leaf(reader.trace.span(), late, emit)
      proof leaf_is_accounted_for(old self, self, block, reader.trace.items(), late)
    }
    :parent => if needs_most_children(pyramid, @runs.timeline, block) {
      reader.read_ahead(@unread[@unread.size - 1], @unread[siblings])
    }
  }
}

fn Walk.finish<E>(edit self, emit: fn(Summary) fails E) {
  proved require @is_ready(), @unread.is_empty()
  claim if succeeds { @follows(old self) and @is_done() }

  @runs.add_readings(@loose.rest, emit)
  @loose.rest = []
  @runs.finish(emit)
}

// Whether it's quicker to read all of a parent's children at once. That's so if they're leaves, and
// a few columns start among them.
fn needs_most_children(pyramid: Pyramid, timeline: Timeline, parent: Block) -> Bool {
  length = parent.summary.last.time - parent.summary.first.time
  parent.reading_count / pyramid.shape.fanout / 2 < pyramid.shape.block_size
    and length * timeline.width > (timeline.window.to - timeline.window.from) * 2
}
