// The pyramid of blocks, and the readings that aren't in a block yet.
import bytes { Bytes }
import ./blocks { Block, BlockFile }
import ./series { Reading }

pub type GroupSize = Int where it >= 2

// Late readings can make a block grow to just under twice its size.
pub data Shape {
  block_size: GroupSize,  // readings in a block on the lowest level
  fanout: GroupSize,      // blocks in any other block
  max_late: Size,         // the most late readings that may wait for a refresh
}

pub type Pyramid {
  pub readonly shape: Shape,
  // The blocks that have no parent yet, from the lowest level up. Higher levels are earlier in
  // time.
  pub readonly levels: List<List<Block>> = [],
  // Late readings, followed by recent ones that don't fill a block yet.
  pub readonly loose: List<Reading> = [],
}
  claim every i in 1..@loose.size { @loose[i - 1].time < @loose[i].time }

pub Pyramid is Bytes { is_saved = true }

pub fn Pyramid.new(shape: Shape) -> Pyramid { Pyramid { shape } }

// The blocks that have no parent, in order of time.
pub fn Pyramid.roots(self) -> List<Block> { @levels.reversed().flat_map(level => level) }

// The times of the first and the last readings, if there are any.
pub fn Pyramid.time_span(self) -> (Moment, Moment)? {
  var times = @loose.map(reading => reading.time)
  for root in @roots() {
    times.extend([root.summary.first.time, root.summary.last.time])
  }

  (try times.min(), try times.max())
}

// A reading is late if the blocks had already reached its time when it arrived.
pub fn Pyramid.late_count(self) -> Int {
  roots = @roots()
  latest = roots.last() else return 0
  series.count_through(@loose, latest.summary.last.time)
}

// Adds readings that may be in any order. Late ones stay loose and rewrite no block, until there
// are so many that it refreshes the pyramid.
pub fn Pyramid.add(edit self, edit file: BlockFile, take arrivals: List<Reading>) {
  prove series.is_ascending(@loose)
  @loose = series.merge(@loose, series.in_order(arrivals))

  start = @late_count()
  end = @loose.size - (@loose.size - start) % @shape.block_size
  for readings in @loose[start..end].chunks(@shape.block_size) {
    place_on_level(edit @levels, 0, file.write_leaf(readings))
  }

  @loose.remove_range(start, end)
  @build_parents(edit file)
  if start > @shape.max_late { @refresh(edit file) }
}

// Moves the late readings into blocks, so that no summary is stale. Only stale blocks, and those
// that come just after a late reading, are written again.
pub fn Pyramid.refresh(edit self, edit file: BlockFile) {
  late_count = @late_count()
  var late = series.Cursor { rest: @loose[..late_count] }
  for edit level in reverse @levels { level = absorb(edit file, @shape, level, edit late) }
  @loose.remove_range(0, late_count)
  @build_parents(edit file)
}

// Returns blocks of the same level as `siblings`, which also hold the late readings up to their
// end.
fn absorb(
  edit file: BlockFile,
  shape: Shape,
  siblings: [Block],
  edit late: series.Cursor,
) -> List<Block> {
  var fresh = List<Block>()
  for block in siblings {
    var own = series.Cursor { rest: late.take_through(block.summary.last.time) }
    if own.rest.is_empty() {
      fresh.push(block)
      continue
    }

    match file.read(block) {
      :readings(readings) => {
        merged = series.merge(readings, own.rest)
        split_evenly(merged, shape.block_size, part => fresh.push(file.write_leaf(part)))
      }
      :children(children) => {
        merged = absorb(edit file, shape, children, edit own)
        split_evenly(merged, shape.fanout, part => fresh.push(file.write_parent(part)))
      }
    }
  }

  fresh
}

// A block isn't split until both parts are full. Smaller ones could make the pyramid grow a level
// with each refresh.
fn split_evenly<T, E>(items: [T], min_size: GroupSize, visit: fn([T]) fails E) {
  require items.size >= min_size

  parts = items.size / min_size
  for part in 0..parts {
    visit(items[items.size * part / parts..items.size * (part + 1) / parts])
  }
}

// Gives a parent to each full group of blocks, on every level.
fn Pyramid.build_parents(edit self, edit file: BlockFile) {
  var level = 0
  while level < @levels.size {
    orphans = copy @levels[level]
    grouped = orphans.size - orphans.size % @shape.fanout
    for children in orphans[..grouped].chunks(@shape.fanout) {
      place_on_level(edit @levels, level + 1, file.write_parent(children))
    }

    @levels[level].remove_range(0, grouped)
    level += 1
  }
}

fn place_on_level(edit levels: List<List<Block>>, level: Int, block: Block) {
  if level == levels.size { levels.push([]) }
  levels[level].push(block)
}

// Copies the blocks that are in use to `target`, and points to them there.
pub fn Pyramid.move_blocks(edit self, source: BlockFile, edit target: BlockFile) {
  var reader = blocks.Reader.new(source)
  for edit level in reverse @levels {
    for edit block in level { block = target.write_copy(edit reader, block) }
  }
}

// Visits every reading in order of time. It reads every block, and relies on no summary.
pub fn Pyramid.each_reading(self, file: BlockFile, visit: fn(Reading)) {
  var unread = @roots().reversed(), loose = series.Cursor { rest: @loose }
  while unread.pop() is some(block) {
    match file.read(block) {
      :children(children) => unread.append(children.reversed())
      :readings(readings) => {
        late = loose.take_through(readings[readings.size - 1].time)
        for reading in series.merge(readings, late) { visit(reading) }
      }
    }
  }

  for reading in loose.rest { visit(reading) }
}
