// Turns a timeline into the summaries of its runs, reading as few blocks as it can.
import ./blocks { Block, BlockFile }
import ./pyramids { Pyramid }
import ./runs { Runs, Work }
import ./series { Reading }
import ./summaries { Summary }
import ./timelines { Timeline }

// Passes each run's summary to `emit`, in order of time. Each run is as long as it can be, so a
// column has only one unless a gap or an excluded period breaks it. Runs aren't collected, since a
// small enough `max_gap` makes one of every reading.
pub fn each_run<E>(
  pyramid: Pyramid,
  file: BlockFile,
  timeline: Timeline,
  emit: fn(Summary) fails E,
) -> Work {
  // A summary is used only if its whole block is in one column, and has no late reading in it.
  claim before Runs.add_block(block: block) {
    timeline.fits(block.summary) and every late: Reading {
      if pyramid.has_loose(late) { not block.summary.spans(late.time) }
    }
  }

  loose_readings = pyramid.loose_around(timeline.window)
  var runs = Runs.new(timeline), unread = pyramid.roots().reversed()
  var loose = series.Cursor { rest: loose_readings }, reader = blocks.Reader.new(file)
  while unread.pop() is some(block) {
    invariant runs.timeline == timeline and is_ready(runs, unread, loose.rest, loose_readings)

    summary = block.summary
    runs.add_readings(loose.take_before(summary.first.time), emit)
    runs.move_to(summary.first.time, emit)
    if not runs.cell.is_shown and timeline.hides(summary) { continue }

    is_stale = loose.rest.first() is some(late) and late.time <= summary.last.time
    if runs.cell_fits(summary) and not is_stale {
      runs.add_block(block, emit)

      // Most blocks just carry on the run of the one before.
      end = min(runs.cell.to, loose.rest.first()?.time else runs.cell.to)
      while unread.last() is some(next)
          and next.summary.last.time < end
          and not timeline.is_gap(next.summary.longest_step) {
        invariant runs.timeline == timeline and is_ready(runs, unread, loose.rest, loose_readings)
        invariant runs.cell.is_shown and end <= runs.cell.to

        prove runs.cell_fits(next.summary)
        runs.add_block(next, emit)
        _ = unread.pop()
      }

      continue
    }

    runs.work.blocks_read += 1
    if is_stale { runs.work.stale_blocks += 1 }
    siblings = unread.size
    match reader.open(block, edit unread) {
      :leaf => runs.add_leaf(reader.trace.span(), loose.take_through(summary.last.time), emit)
      :parent => if needs_most_children(pyramid, timeline, block) {
        reader.read_ahead(unread[unread.size - 1], unread[siblings])
      }
    }
  }

  runs.add_readings(loose.rest, emit)
  runs.finish(emit)
  runs.work
}

// The blocks and the loose readings that are left come in order, and after all that were taken.
spec fn is_ready(runs: Runs, unread: [Block], rest: [Reading], loose: [Reading]) -> Bool {
  blocks.are_latest_first(unread)
    and runs.can_take(rest)
    and (every block in unread { runs.is_before(block.summary.first.time) })
    and (every reading in rest { loose.has(reading) })
    and every reading in loose {
      rest.has(reading) or every block in unread { reading.time < block.summary.first.time }
    }
}

// Whether it's quicker to read all of a parent's children at once. That's so if they're leaves, and
// a few columns start among them.
fn needs_most_children(pyramid: Pyramid, timeline: Timeline, parent: Block) -> Bool {
  length = parent.summary.last.time - parent.summary.first.time
  parent.reading_count / pyramid.shape.fanout / 2 < pyramid.shape.block_size
    and length * timeline.width > (timeline.window.to - timeline.window.from) * 2
}
