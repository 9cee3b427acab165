// Turns a timeline into the summaries of its runs, reading as few blocks as it can.
part planner_lemmas

import ./blocks { Block, BlockFile, opened_blocks_hold }
import ./divisions { divide, matches }
import ./ledger { Sources }
import ./pyramids { Pyramid }
import ./runs { Runs, Work }
import ./series { Reading, is_ascending, is_kept }
import ./summaries { Summary }
import ./timelines { Timeline }

// `runs` are the ones that were passed on.
pub data Planned { work: Work, runs: ProofOnly<List<Summary>> }

// Whether `shown` is all that the timeline shows of a pyramid whose blocks hold `stored`.
pub spec fn is_all_shown(
  shown: [Reading],
  timeline: Timeline,
  pyramid: Pyramid,
  stored: [Reading],
) -> Bool {
  is_ascending(shown) and every reading: Reading {
    shown.has(reading) == (timeline.shows(reading.time) and pyramid.has(stored, reading))
  }
}

// Passes each run's summary to `emit`, in order of time. Each run is as long as it can be, so a
// column has only one unless a gap or an excluded period breaks it. Runs aren't collected, since a
// small enough `max_gap` makes one of every reading.
pub fn each_run<E>(
  pyramid: Pyramid,
  file: BlockFile,
  timeline: Timeline,
  emit: fn(Summary) fails E,
) -> Planned {
  // A summary is used only if its whole block is in one column, and has no late reading in it.
  claim before Runs.add_block(block: block) {
    timeline.fits(block.summary) and every late: Reading {
      if pyramid.has_loose(late) { not block.summary.spans(late.time) }
    }
  }

  // Each shown reading is in just one run, and each run has the right summary of its readings.
  claim if succeeds {
    every run in result.runs { timeline.fits(run) }
  }

  claim every stored: List<Reading> {
    every shown: List<Reading> {
      if succeeds
          and pyramid.has_in_blocks(stored)
          and opened_blocks_hold(stored)
          and is_all_shown(shown, timeline, pyramid, stored) {
        divide(result.runs, shown)
      }
    }
  }

  nearby = pyramid.loose_around(timeline.window)
  var runs = Runs.new(timeline), unread = pyramid.roots().reversed()
  var loose = series.Cursor { rest: nearby }, reader = blocks.Reader.new(file)
  proof starts_with_roots(pyramid, timeline, unread, nearby)
  while unread.pop() is some(block) {
    invariant runs.timeline == timeline and is_ready(runs, unread, loose.rest, nearby)
    invariant uses_loose(runs.sources, timeline, loose.rest, nearby)
    invariant is_on_course(pyramid, runs.sources, timeline, unread, nearby)

    summary = block.summary
    spec earlier = runs.sources
    runs.add_readings(loose.take_before(summary.first.time), emit)
    proof takes_loose(earlier, runs.sources, timeline, unread + [block], nearby)
    runs.move_to(summary.first.time, emit)
    if not runs.cell.is_shown and timeline.hides(summary) {
      proof skips_hidden(runs.sources, timeline, unread, block, nearby)
      continue
    }

    is_stale = loose.rest.first() is some(late) and late.time <= summary.last.time
    if runs.cell_fits(summary) and not is_stale {
      proof uses_block(runs.sources, timeline, unread, block, nearby)
      runs.add_block(block, emit)

      // Most blocks just carry on the run of the one before.
      end = min(runs.cell.to, loose.rest.first()?.time else runs.cell.to)
      while unread.last() is some(next)
          and next.summary.last.time < end
          and not timeline.is_gap(next.summary.longest_step) {
        invariant runs.timeline == timeline and is_ready(runs, unread, loose.rest, nearby)
        invariant uses_loose(runs.sources, timeline, loose.rest, nearby)
        invariant is_on_course(pyramid, runs.sources, timeline, unread, nearby)
        invariant runs.cell.is_shown and end <= runs.cell.to

        prove runs.cell_fits(next.summary)
        proof uses_block(runs.sources, timeline, unread[..unread.size - 1], next, nearby)
        runs.add_block(next, emit)
        _ = unread.pop()
      }

      continue
    }

    runs.work.blocks_read += 1
    if is_stale { runs.work.stale_blocks += 1 }
    siblings = unread.size
    spec (used, later) = (runs.sources, unread)
    match reader.open(block, edit unread) {
      :leaf => {
        late = loose.take_through(summary.last.time)
        runs.add_leaf(reader.trace.span(), late, emit)
        proof uses_leaf(
          used,
          runs.sources,
          timeline,
          unread,
          block,
          reader.trace.items(),
          late,
          nearby,
        )
      }
      :parent => {
        proof opens_parent(used, timeline, later, block, unread, nearby)
        if needs_most_children(pyramid, timeline, block) {
          reader.read_ahead(unread[unread.size - 1], unread[siblings])
        }
      }
    }
  }

  spec in_blocks = runs.sources
  runs.add_readings(loose.rest, emit)
  proof takes_loose(in_blocks, runs.sources, timeline, [], nearby)
  runs.finish(emit)
  proof all_is_used(runs.sources, timeline, pyramid, nearby)
  Planned { work: runs.work, runs: runs.passed }
}

// Whether it's quicker to read all of a parent's children at once. That's so if they're leaves, and
// a few columns start among them.
fn needs_most_children(pyramid: Pyramid, timeline: Timeline, parent: Block) -> Bool {
  length = parent.summary.last.time - parent.summary.first.time
  parent.reading_count / pyramid.shape.fanout / 2 < pyramid.shape.block_size
    and length * timeline.width > (timeline.window.to - timeline.window.from) * 2
}
