// The words that claims use about blocks. None of this is compiled.
part of blocks

pub spec fn summaries_of(blocks: [Block]) -> [Summary] { blocks.map(block => block.summary) }

// Each block ends before the next one starts.
pub spec fn are_in_order(blocks: [Block]) -> Bool {
  every j in 0..blocks.size {
    blocks[j].summary.first.time <= blocks[j].summary.last.time
      and every i in 0..j { blocks[i].summary.last.time < blocks[j].summary.first.time }
  }
}

pub spec fn are_latest_first(blocks: [Block]) -> Bool {
  every j in 0..blocks.size {
    blocks[j].summary.first.time <= blocks[j].summary.last.time
      and every i in 0..j { blocks[j].summary.last.time < blocks[i].summary.first.time }
  }
}

pub spec fn has_same_ends(a: Block, b: Block) -> Bool {
  a.summary.first == b.summary.first and a.summary.last == b.summary.last
}

pub spec fn is_leaf_of(summary: Summary, readings: [Reading]) -> Bool {
  readings.size > 0
    and is_ascending(readings)
    and readings[0] == summary.first
    and readings[readings.size - 1] == summary.last
}

pub spec fn are_children_of(summary: Summary, children: [Block]) -> Bool {
  children.size > 0
    and are_latest_first(children)
    and children[children.size - 1].summary.first == summary.first
    and children[0].summary.last == summary.last
}

// What the proof of a chart supposes of the file: that each block which a Reader has opened held
// its part of these readings. `--verify` tests that of every block.
pub spec fn opened_blocks_hold(stored: [Reading]) -> Bool {
  every Reader.open(reader, block, unread) returned kind {
    match kind {
      :leaf => reader.trace.items() == within(block.summary, stored)
      :parent => hold_all_of(unread, block.summary, stored)
    }
  }
}

// Whether those of the blocks that are inside a parent have its readings, and summarize them
// rightly.
pub spec fn hold_all_of(blocks: [Block], parent: Summary, stored: [Reading]) -> Bool {
  (every block in blocks {
    matches(block.summary, stored) or not parent.spans(block.summary.first.time)
  })
    and every reading in stored {
      cover(blocks, reading.time) or not parent.spans(reading.time)
    }
}

pub spec fn cover(blocks: [Block], time: Moment) -> Bool {
  any block in blocks { block.summary.spans(time) }
}
