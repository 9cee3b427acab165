// The pyramid of blocks, and the readings that aren't in a block yet.
part levels

import bytes { Bytes }
import io
import ./blocks { Block, BlockFile, are_in_order }
import ./damage { Damaged, DamagedBlock, Findings }
import ./divisions
import ./late_readings { LateReadings }
import ./repeats
import ./series { Reading, is_ascending, is_kept }
import ./timelines { Period }
import ./traces { Span }

pub type GroupSize = Int where it >= 2

// Late readings can make a block grow to just under twice its size.
pub data Shape {
  block_size: GroupSize,  // readings in a block on the lowest level
  fanout: GroupSize,      // blocks in any other block
  max_late: Size,         // the most late readings that may wait for a refresh
}

pub type Pyramid {
  pub readonly shape: Shape,
  // The blocks that have no parent yet, from the lowest level up. Higher levels are earlier in
  // time.
  pub readonly levels: List<List<Block>> = [],
  // The readings that arrived when the blocks had already reached their time.
  pub readonly late: LateReadings = LateReadings.none_yet(),
  // The readings after the blocks, which don't fill a block yet.
  pub readonly recent: List<Reading> = [],
}
  // The blocks are in order of time, and so are the late readings and the recent ones.
  claim is_stacked(@levels) and @late.is_in_order() and is_ascending(@recent)
  // The blocks reach every late reading, and no recent one.
  claim reaches_all(@levels, @late)
  claim every reading in @recent { ends_before(@levels, reading.time) }

spec fn reaches_all(levels: Levels, late: LateReadings) -> Bool {
  every reading: Reading {
    if late.has(reading) { not ends_before(levels, reading.time) }
  }
}

// The same, in a form that's quick to test.
fn reaches_last(levels: Levels, late: LateReadings) -> Bool {
  claim if result and is_stacked(levels) and late.is_in_order() { reaches_all(levels, late) }

  last = late.last_time() else return true
  end_of(levels) is some(end) and last <= end
}

pub fn Pyramid.new(shape: Shape) -> Pyramid { Pyramid { shape } }

// The first format had no `late`, and kept those readings at the front of `recent`.
pub type SavedPyramid {
  shape: Shape,
  levels: List<List<Block>> = [],
  late: LateReadings = LateReadings.none_yet(),
  recent: List<Reading> = [],
}
  claim every i in 1..@recent.size { @recent[i - 1].time < @recent[i].time }

pub SavedPyramid is Bytes {
  is_saved = true
  recent as "loose"
}

pub fn Pyramid.into_saved(take self) -> SavedPyramid {
  Pyramid { shape, levels, late, recent } = take self
  SavedPyramid { shape, levels, late, recent }
}

// Returns none if its parts aren't in order of time.
pub fn Pyramid.restore(take saved: SavedPyramid) -> Pyramid? {
  SavedPyramid { shape, levels, late, recent } = take saved
  if not (blocks.check_order(roots_of(levels)) and late.is_in_order()) { return none }
  if not reaches_last(levels, late) { return none }

  var pyramid = Pyramid { shape, levels, late }
  prove is_ascending(recent)
  pyramid.take_in(recent)
  pyramid
}

// The blocks that have no parent, in order of time.
pub fn Pyramid.roots(self) -> List<Block> {
  claim are_in_order(result)
  claim every block: Block {
    result.has(block) == any level in @levels { level.has(block) }
  }

  roots_of(@levels)
}

// The times of the first and the last readings, if there are any.
pub fn Pyramid.time_span(self) -> (Moment, Moment)? {
  first_root = @levels.last_where(level => not level.is_empty())?.first()
  first = try (first_root?.summary.first.time else @recent.first()?.time)
  (min(first, @late.first_time() else first), try @last_time())
}

fn Pyramid.last_time(self) -> Moment? { @recent.last()?.time else end_of(@levels) }

pub spec fn Pyramid.has_loose(self, reading: Reading) -> Bool {
  @late.has(reading) or @recent.has(reading)
}

// Whether these are the readings in the blocks, as far as the roots tell.
pub spec fn Pyramid.has_in_blocks(self, stored: [Reading]) -> Bool {
  is_ascending(stored)
    and (every level in @levels {
      every root in level { divisions.matches(root.summary, stored) }
    })
    and every reading in stored {
      any level in @levels { blocks.cover(level, reading.time) }
    }
}

// A pyramid has its loose readings, and those in its blocks that no loose one replaces.
pub spec fn Pyramid.has(self, stored: [Reading], reading: Reading) -> Bool {
  @has_loose(reading)
    or (stored.has(reading)
      and every loose: Reading { loose.time != reading.time or not @has_loose(loose) })
}

// The readings that are in no block, in order of time. Late ones that are far from the period may
// be left out, but none that's needed to tell whether a block that overlaps it is stale.
pub fn Pyramid.loose_around(self, period: Period) -> List<Reading> {
  claim if succeeds {
    is_ascending(result) and every reading in result { @has_loose(reading) }
  }

  claim every reading: Reading {
    if succeeds and @has_loose(reading) and period.has(reading.time) { result.has(reading) }
  }

  var loose = @late.around(period)
  loose.extend(@recent)
  loose
}

// Adds readings that may be in any order. Late ones rewrite no block, until there are so many that
// it builds them in. Its failures are listed so that a DamagedBlock can never be one of them.
pub fn Pyramid.add(
  edit self,
  edit file: BlockFile,
  take arrivals: List<Reading>,
  edit findings: Findings,
) fails io.Error | Damaged {
  @take_in(
    repeats.without_repeats(
      series.in_order(arrivals),
      @roots(),
      @late,
      @shape.max_late,
      file,
      edit findings,
    )
  )
  end = @recent.size - @recent.size % @shape.block_size
  if end > 0 { @write_recent(edit file, end) }
  build_parents(edit @levels, edit file, @shape.fanout)
  if @late.count() > @shape.max_late { @refresh(edit file, edit findings) }
}

// Adds readings to the late ones or the recent ones.
fn Pyramid.take_in(edit self, arrivals: [Reading]) {
  proved require is_ascending(arrivals)

  // Each replaces any loose reading that has its time, and nothing else is lost.
  claim every reading: Reading {
    if succeeds {
      @has_loose(reading) == is_kept(reading, (old self).has_loose(reading), arrivals)
    }
  }

  late_count = if end_of(@levels) is some(end) { series.count_through(arrivals, end) } else { 0 }
  @late.add(arrivals[..late_count])
  @recent = series.merge(@recent, arrivals[late_count..])
}

// Moves the first `count` recent readings into leaves.
fn Pyramid.write_recent(edit self, edit file: BlockFile, count: Size) {
  leaves = write_leaves(edit file, @recent[..count], @shape.block_size)
  place_leaves(edit @levels, leaves)
  @recent.remove_range(0, count)
}

// Whether the readings are in order, and after all that are stored.
pub fn Pyramid.can_append(self, span: Span) -> Bool {
  claim result == @comes_before(span.items())

  span.is_ascending() and not (@last_time() is some(last) and span.count_through(last) > 0)
}

pub spec fn Pyramid.comes_before(self, readings: [Reading]) -> Bool {
  is_ascending(readings) and every reading in readings {
    ends_before(@levels, reading.time) and every recent in @recent { recent.time < reading.time }
  }
}

// Has the same effect as `add`, for readings that can be appended.
pub fn Pyramid.append(edit self, edit file: BlockFile, span: Span) {
  proved require @comes_before(span.items())

  var rest = span
  while @recent.size + rest.size() >= @shape.block_size {
    invariant @comes_before(rest.items())

    needed = @shape.block_size - @recent.size
    if @recent.is_empty() {
      leaf = file.write_span(rest.first(needed))
      place_leaves(edit @levels, [leaf])
    } else {
      @add_recent(rest.first(needed))
      @write_recent(edit file, @recent.size)
    }

    if @levels[0].size >= @shape.fanout { build_parents(edit @levels, edit file, @shape.fanout) }
    rest = rest.after(needed)
  }

  @add_recent(rest)
}

fn Pyramid.add_recent(edit self, span: Span) {
  proved require @comes_before(span.items())
  claim self == Pyramid { ..old self, recent: @recent } and @recent == old @recent + span.items()

  @recent.extend(span.readings())
}

// How a pyramid and its file were before some appends.
pub type Mark { levels: List<List<Block>>, recent: List<Reading>, file_size: Size }
  claim is_stacked(@levels) and is_ascending(@recent)
  claim every reading in @recent { ends_before(@levels, reading.time) }

pub fn Pyramid.mark(self, file: BlockFile) -> Mark {
  Mark { levels: @levels, recent: @recent, file_size: file.size() }
}

// Undoes the appends since the mark, and returns their readings.
pub fn Pyramid.take_back(edit self, edit file: BlockFile, take mark: Mark) -> List<Reading> {
  require reaches_last(mark.levels, @late)

  var readings = List<Reading>(), unread = @roots().reversed()
  while unread.pop() is some(block) {
    if block.place.offset < mark.file_size { continue }
    match take file.read(block) {
      :children(children) => unread.append(children.reversed())
      :readings(own) => readings.append(own)
    }
  }

  readings.extend(@recent)
  readings.remove_range(0, mark.recent.size)
  file.cut_to(mark.file_size)
  (@levels, @recent) = (mark.levels, mark.recent)
  readings
}

// Moves the late readings into blocks, apart from those that fall in a damaged one. Only stale
// blocks, and those that come just after a late reading, are written again.
pub fn Pyramid.refresh(edit self, edit file: BlockFile, edit findings: Findings) {
  var leftovers = List<Reading>()
  absorb_all(edit @levels, edit file, @shape, @late.all(), edit leftovers, edit findings)
  @late = LateReadings.none_yet()
  @take_in(series.in_order(leftovers))
  build_parents(edit @levels, edit file, @shape.fanout)
}

// Copies the blocks that are in use to `target`, and points to them there.
pub fn Pyramid.move_blocks(edit self, source: BlockFile, edit target: BlockFile) {
  var reader = blocks.Reader.new(source)
  for at in reverse 0..@levels.size {
    invariant is_stacked(@levels) and end_alike(@levels, old @levels)

    if @levels[at].is_empty() { continue }
    copies = target.write_copies(edit reader, @levels[at])
    replace_level(edit @levels, at, copies)
  }
}

// Visits every reading in order of time. It reads every block, and relies on no summary.
pub fn Pyramid.each_reading(self, file: BlockFile, visit: fn(Reading)) {
  readings_in_no_block = @late.all() + @recent
  var unread = @roots().reversed(), loose = series.Cursor { rest: readings_in_no_block }
  while unread.pop() is some(block) {
    match file.read(block) {
      :children(children) => unread.append(children.reversed())
      :readings(readings) => {
        late = loose.take_through(readings[readings.size - 1].time)
        for reading in series.merge(readings, late) { visit(reading) }
      }
    }
  }

  for reading in loose.rest { visit(reading) }
}
