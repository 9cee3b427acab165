// A pyramid's blocks that have no parent yet, from the lowest level up. Whatever changes them is
// proved to keep them in order of time, even if it fails partway.
part of pyramids

type Levels = List<List<Block>>

// Higher levels are earlier in time.
spec fn is_stacked(levels: Levels) -> Bool {
  (every level in levels { are_in_order(level) }) and every high in 0..levels.size {
    every low in 0..high { is_before(levels[high], levels[low]) }
  }
}

spec fn is_before(earlier: [Block], later: [Block]) -> Bool {
  every a in earlier {
    every b in later { a.summary.last.time < b.summary.first.time }
  }
}

spec fn ends_before(levels: Levels, time: Moment) -> Bool {
  every level in levels {
    every block in level { block.summary.last.time < time }
  }
}

spec fn end_alike(a: Levels, b: Levels) -> Bool {
  every time: Moment { ends_before(a, time) == ends_before(b, time) }
}

fn roots_of(levels: Levels) -> List<Block> {
  claim is_stacked(levels) == are_in_order(result)
  claim every block: Block {
    result.has(block) == any level in levels { level.has(block) }
  }

  var roots = List<Block>()
  for at, level in reverse levels {
    invariant every done in at..levels.size {
      every block in levels[done] { roots.has(block) }
    }

    roots.extend(level)
  }

  roots
}

// The time of the last reading that's in a block.
fn end_of(levels: Levels) -> Moment? {
  claim every time: Moment {
    if is_stacked(levels) {
      ends_before(levels, time) == not (result is some(end) and time <= end)
    }
  }

  levels.first_where(level => not level.is_empty())?.last()?.summary.last.time
}

fn place_leaves(edit levels: Levels, leaves: [Block]) {
  proved require is_stacked(levels), leaves.size > 0, are_in_order(leaves)
  proved require ends_before(levels, leaves[0].summary.first.time)
  claim is_stacked(levels) and levels.size > 0
  claim every time: Moment {
    ends_before(levels, time) == (leaves[leaves.size - 1].summary.last.time < time)
  }

  if levels.is_empty() { levels.push([]) }
  levels[0].extend(leaves)
}

// Gives a parent to each full group of blocks, on every level.
fn build_parents(edit levels: Levels, edit file: BlockFile, fanout: GroupSize) {
  proved require is_stacked(levels)
  claim is_stacked(levels) and end_alike(levels, old levels)

  var level = 0
  while level < levels.size {
    grouped = levels[level].size - levels[level].size % fanout
    if grouped > 0 {
      parents = write_parents(edit file, levels[level][..grouped], fanout)
      promote(edit levels, level, grouped, parents)
    }

    level += 1
  }
}

// Replaces the first `count` blocks of a level with their parents.
fn promote(edit levels: Levels, level: Size, count: Size, parents: [Block]) {
  require level < levels.size, count <= levels[level].size
  proved require is_stacked(levels), can_replace(parents, levels[level][..count])
  claim is_stacked(levels) and end_alike(levels, old levels)

  if level + 1 == levels.size { levels.push([]) }
  levels[level + 1].extend(parents)
  levels[level].remove_range(0, count)
}

// Whether some blocks are in order, and start and end where the others do.
spec fn can_replace(fresh: [Block], others: [Block]) -> Bool {
  others.size > 0
    and run_through(fresh, others[0].summary.first.time, others[others.size - 1].summary.last.time)
}

spec fn run_through(blocks: [Block], first: Moment, last: Moment) -> Bool {
  blocks.size > 0
    and are_in_order(blocks)
    and blocks[0].summary.first.time == first
    and blocks[blocks.size - 1].summary.last.time == last
}

// Writes as many leaves of at least `block_size` readings as there can be, or else one short one.
fn write_leaves(edit file: BlockFile, readings: [Reading], block_size: GroupSize) -> List<Block> {
  proved require is_ascending(readings)
  claim if succeeds {
    readings.size > 0 and run_through(result, readings[0].time, readings[readings.size - 1].time)
  }

  var leaves = List<Block>()
  cuts = series.even_cuts(readings.size, min(block_size, readings.size))
  for at in 1..cuts.size {
    invariant at == 1
      or (cuts[at - 1] > 0
        and run_through(leaves, readings[0].time, readings[cuts[at - 1] - 1].time))

    leaves.push(file.write_leaf(readings[cuts[at - 1]..cuts[at]]))
  }

  leaves
}

fn write_parents(edit file: BlockFile, children: [Block], fanout: GroupSize) -> List<Block> {
  proved require are_in_order(children)
  claim if succeeds { can_replace(result, children) }

  var parents = List<Block>()
  cuts = series.even_cuts(children.size, fanout)
  for at in 1..cuts.size {
    invariant parents.size == at - 1
    invariant at == 1 or can_replace(parents, children[..cuts[at - 1]])

    parents.push(file.write_parent(children[cuts[at - 1]..cuts[at]]))
  }

  parents
}

// The fresh blocks may start earlier than those that they replace.
fn replace_level(edit levels: Levels, at: Size, take fresh: List<Block>) {
  require at < levels.size
  proved require is_stacked(levels), levels[at].size > 0, fresh.size > 0
  proved require run_through(
    fresh,
    fresh[0].summary.first.time,
    levels[at][levels[at].size - 1].summary.last.time,
  )
  proved require ends_before(levels[at + 1..], fresh[0].summary.first.time)
  claim is_stacked(levels) and end_alike(levels, old levels)
  claim levels == (old levels).with_item_at(at, old fresh)

  levels[at] = fresh
}

// Moves late readings into the blocks. Those that fall in a damaged one go in `leftovers`.
fn absorb_all(
  edit levels: Levels,
  edit file: BlockFile,
  shape: Shape,
  readings: [Reading],
  edit leftovers: List<Reading>,
  edit findings: Findings,
) {
  proved require is_stacked(levels), is_ascending(readings)
  proved require every reading in readings { not ends_before(levels, reading.time) }
  claim is_stacked(levels) and end_alike(levels, old levels)

  var late = series.Cursor { rest: readings }
  for at in reverse 0..levels.size {
    invariant is_stacked(levels) and end_alike(levels, old levels) and is_ascending(late.rest)
    invariant every reading in late.rest {
      readings.has(reading) and ends_before(levels[at..], reading.time)
    }

    if levels[at].is_empty() { continue }
    fresh = absorb(edit file, shape, levels[at], edit late, edit leftovers, edit findings)
    replace_level(edit levels, at, fresh)
  }

  // No late reading is left without a block.
  prove late.rest.is_empty()
}

// Returns blocks to take the place of `siblings`, which also hold the late readings up to their
// end, apart from leftovers. A block isn't split until both parts are full, since smaller ones
// could make the pyramid grow a level with each refresh.
fn absorb(
  edit file: BlockFile,
  shape: Shape,
  siblings: [Block],
  edit late: series.Cursor,
  edit leftovers: List<Reading>,
  edit findings: Findings,
) -> List<Block> {
  proved require siblings.size > 0, are_in_order(siblings), is_ascending(late.rest)
  spec start = start_with(siblings[0], old late.rest)
  spec end = siblings[siblings.size - 1].summary.last.time
  claim if succeeds {
    run_through(result, start, end) and is_left(late.rest, old late.rest, end)
  }

  var fresh = List<Block>()
  for at, block in siblings {
    invariant if at == 0 {
      fresh.is_empty() and late.rest == old late.rest
    } else {
      run_through(fresh, start, siblings[at - 1].summary.last.time)
        and is_left(late.rest, old late.rest, siblings[at - 1].summary.last.time)
    }

    own = late.take_through(block.summary.last.time)
    if own.is_empty() {
      fresh.push(block)
    } else {
      fresh.append(rewrite(edit file, shape, block, own, edit leftovers, edit findings))
    }
  }

  fresh
}

// Returns the blocks that take the place of one that has late readings. It stays if they change
// nothing.
fn rewrite(
  edit file: BlockFile,
  shape: Shape,
  block: Block,
  late: [Reading],
  edit leftovers: List<Reading>,
  edit findings: Findings,
) -> List<Block> {
  proved require block.summary.first.time <= block.summary.last.time
  proved require is_ascending(late),
    every reading in late { reading.time <= block.summary.last.time }
  claim if succeeds {
    run_through(result, start_with(block, late), block.summary.last.time)
  }

  contents = file.read(block) catch DamagedBlock(damaged) {
    // The readings that come before a damaged block get leaves of their own, whatever its level.
    earlier = late[..series.count_before(late, block.summary.first.time)]
    findings.note(:building_in, damaged)
    leftovers.extend(late[earlier.size..])
    if earlier.is_empty() { return [block] }
    return write_leaves(edit file, earlier, shape.block_size) + [block]
  }

  match contents {
    :readings(readings) => {
      merged = series.merge(readings, late)
      if merged == readings { [block] } else { write_leaves(edit file, merged, shape.block_size) }
    }
    :children(children) => {
      var own = series.Cursor { rest: late }
      merged = absorb(edit file, shape, children, edit own, edit leftovers, edit findings)
      if merged == children { [block] } else { write_parents(edit file, merged, shape.fanout) }
    }
  }
}

// Where a block starts, once it has its late readings.
spec fn start_with(block: Block, late: [Reading]) -> Moment {
  if late.size > 0 { min(late[0].time, block.summary.first.time) } else { block.summary.first.time }
}

// Whether `rest` is what's left of some readings, after those up to a time.
spec fn is_left(rest: [Reading], readings: [Reading], time: Moment) -> Bool {
  is_ascending(rest) and every reading in rest { readings.has(reading) and reading.time > time }
}
