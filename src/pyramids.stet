// The pyramid of blocks, and the readings that aren't in a block yet.
import bytes { Bytes }
import ./blocks { Block, BlockFile }
import ./late_readings { LateReadings }
import ./series { Reading }
import ./timelines { Period }
import ./traces { Span }

pub type GroupSize = Int where it >= 2

// Late readings can make a block grow to just under twice its size.
pub data Shape {
  block_size: GroupSize,  // readings in a block on the lowest level
  fanout: GroupSize,      // blocks in any other block
  max_late: Size,         // the most late readings that may wait for a refresh
}

pub type Pyramid {
  pub readonly shape: Shape,
  // The blocks that have no parent yet, from the lowest level up. Higher levels are earlier in
  // time.
  pub readonly levels: List<List<Block>> = [],
  // The readings that arrived when the blocks had already reached their time.
  pub readonly late: LateReadings = LateReadings.none_yet(),
  // The readings after the blocks, which don't fill a block yet.
  pub readonly recent: List<Reading> = [],
}
  claim every i in 1..@recent.size { @recent[i - 1].time < @recent[i].time }

pub Pyramid is Bytes {
  is_saved = true
  recent as "loose"
}

pub fn Pyramid.new(shape: Shape) -> Pyramid { Pyramid { shape } }

// The blocks that have no parent, in order of time.
pub fn Pyramid.roots(self) -> List<Block> { @levels.reversed().flat_map(level => level) }

// The times of the first and the last readings, if there are any.
pub fn Pyramid.time_span(self) -> (Moment, Moment)? {
  first_root = @levels.last_where(level => not level.is_empty())?.first()
  first = try (first_root?.summary.first.time else @recent.first()?.time)
  (min(first, @late.first_time() else first), try @last_time())
}

fn Pyramid.last_time(self) -> Moment? { @recent.last()?.time else @end_of_blocks() }

// The time of the last reading that's in a block.
fn Pyramid.end_of_blocks(self) -> Moment? {
  @levels.first_where(level => not level.is_empty())?.last()?.summary.last.time
}

// How many of these readings, which are in order of time, would be late.
fn Pyramid.count_late(self, readings: [Reading]) -> Int {
  series.count_through(readings, @end_of_blocks() else return 0)
}

// The first format kept the late readings at the front of the recent ones.
pub fn Pyramid.separate_late_readings(edit self) {
  late_count = @count_late(@recent)
  @late.add(@recent[..late_count])
  @recent.remove_range(0, late_count)
}

// The readings that are in no block, in order of time. Late ones that are far from the period may
// be left out, but none that's needed to tell whether a block that overlaps it is stale.
pub fn Pyramid.loose_around(self, period: Period) -> List<Reading> {
  var loose = @late.around(period)
  loose.extend(@recent)
  loose
}

// Adds readings that may be in any order. Late ones rewrite no block, until there are so many that
// it refreshes the pyramid.
pub fn Pyramid.add(edit self, edit file: BlockFile, take arrivals: List<Reading>) {
  ordered = series.in_order(arrivals)
  late_count = @count_late(ordered)
  @late.add(ordered[..late_count])

  prove series.is_ascending(@recent)
  @recent = series.merge(@recent, ordered[late_count..])
  end = @recent.size - @recent.size % @shape.block_size
  for readings in @recent[..end].chunks(@shape.block_size) {
    place_on_level(edit @levels, 0, file.write_leaf(readings))
  }

  @recent.remove_range(0, end)
  @build_parents(edit file)
  if @late.count() > @shape.max_late { @refresh(edit file) }
}

// Whether the readings are in order, and after all that are stored.
pub fn Pyramid.can_append(self, span: Span) -> Bool {
  span.is_ascending() and not (@last_time() is some(last) and span.count_before(last + 1us) > 0)
}

// Has the same effect as `add`, for readings that can be appended.
pub fn Pyramid.append(edit self, edit file: BlockFile, span: Span) {
  var rest = span
  while @recent.size + rest.size() >= @shape.block_size {
    needed = @shape.block_size - @recent.size
    leaf = if @recent.is_empty() {
      file.write_span(rest.first(needed))
    } else {
      @add_recent(rest.first(needed))
      file.write_leaf(@recent.take())
    }

    place_on_level(edit @levels, 0, leaf)
    if @levels[0].size >= @shape.fanout { @build_parents(edit file) }
    rest = rest.after(needed)
  }

  @add_recent(rest)
}

fn Pyramid.add_recent(edit self, span: Span) {
  for at in 0..span.size() {
    reading = span.reading(at)
    if @recent.last() is some(last) and last.time >= reading.time { panic("they can be appended") }
    @recent.push(reading)
  }
}

// How a pyramid and its file were before some appends.
pub type Mark { levels: List<List<Block>>, recent: List<Reading>, file_size: Size }
  claim every i in 1..@recent.size { @recent[i - 1].time < @recent[i].time }

pub fn Pyramid.mark(self, file: BlockFile) -> Mark {
  Mark { levels: @levels, recent: @recent, file_size: file.size() }
}

// Undoes the appends since the mark, and returns their readings.
pub fn Pyramid.take_back(edit self, edit file: BlockFile, take mark: Mark) -> List<Reading> {
  var readings = List<Reading>(), unread = @roots().reversed()
  while unread.pop() is some(block) {
    if block.place.offset < mark.file_size { continue }
    match take file.read(block) {
      :children(children) => unread.append(children.reversed())
      :readings(own) => readings.append(own)
    }
  }

  readings.extend(@recent)
  readings.remove_range(0, mark.recent.size)
  file.cut_to(mark.file_size)
  (@levels, @recent) = (mark.levels, mark.recent)
  readings
}

// Moves the late readings into blocks, so that no summary is stale. Only stale blocks, and those
// that come just after a late reading, are written again.
pub fn Pyramid.refresh(edit self, edit file: BlockFile) {
  readings = @late.all()
  var late = series.Cursor { rest: readings }
  for edit level in reverse @levels { level = absorb(edit file, @shape, level, edit late) }
  @late = LateReadings.none_yet()
  @build_parents(edit file)
}

// Returns blocks of the same level as `siblings`, which also hold the late readings up to their
// end. A block isn't split until both parts are full, since smaller ones could make the pyramid
// grow a level with each refresh.
fn absorb(
  edit file: BlockFile,
  shape: Shape,
  siblings: [Block],
  edit late: series.Cursor,
) -> List<Block> {
  var fresh = List<Block>()
  for block in siblings {
    var own = series.Cursor { rest: late.take_through(block.summary.last.time) }
    if own.rest.is_empty() {
      fresh.push(block)
      continue
    }

    match file.read(block) {
      :readings(readings) => {
        merged = series.merge(readings, own.rest)
        cuts = series.even_cuts(merged.size, shape.block_size)
        for at in 1..cuts.size { fresh.push(file.write_leaf(merged[cuts[at - 1]..cuts[at]])) }
      }
      :children(children) => {
        merged = absorb(edit file, shape, children, edit own)
        cuts = series.even_cuts(merged.size, shape.fanout)
        for at in 1..cuts.size {
          fresh.push(file.write_parent(merged[cuts[at - 1]..cuts[at]]))
        }
      }
    }
  }

  fresh
}

// Gives a parent to each full group of blocks, on every level.
fn Pyramid.build_parents(edit self, edit file: BlockFile) {
  var level = 0
  while level < @levels.size {
    grouped = @levels[level].size - @levels[level].size % @shape.fanout
    for start in 0..grouped by @shape.fanout {
      parent = file.write_parent(@levels[level][start..][..@shape.fanout])
      place_on_level(edit @levels, level + 1, parent)
    }

    @levels[level].remove_range(0, grouped)
    level += 1
  }
}

fn place_on_level(edit levels: List<List<Block>>, level: Int, block: Block) {
  if level == levels.size { levels.push([]) }
  levels[level].push(block)
}

// Copies the blocks that are in use to `target`, and points to them there.
pub fn Pyramid.move_blocks(edit self, source: BlockFile, edit target: BlockFile) {
  var reader = blocks.Reader.new(source)
  for edit level in reverse @levels {
    for edit block in level { block = target.write_copy(edit reader, block) }
  }
}

// Visits every reading in order of time. It reads every block, and relies on no summary.
pub fn Pyramid.each_reading(self, file: BlockFile, visit: fn(Reading)) {
  readings_in_no_block = @late.all() + @recent
  var unread = @roots().reversed(), loose = series.Cursor { rest: readings_in_no_block }
  while unread.pop() is some(block) {
    match file.read(block) {
      :children(children) => unread.append(children.reversed())
      :readings(readings) => {
        late = loose.take_through(readings[readings.size - 1].time)
        for reading in series.merge(readings, late) { visit(reading) }
      }
    }
  }

  for reading in loose.rest { visit(reading) }
}
