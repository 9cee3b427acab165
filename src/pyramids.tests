import system { FakeDisk }
import ./model { Batch, Model }
import ./samples { add_to, each_second, new_file, reading_at, refresh }
import ./summaries

with Fs, Disk, FileInfo, FileControl = FakeDisk.new()

const pairs = Shape { block_size: 2, fanout: 2, max_late: 3 }

fn Pyramid.readings(self, file: BlockFile) -> List<Reading> {
  var readings = List<Reading>()
  @each_reading(file, reading => readings.push(reading))
  readings
}

fn Pyramid.is_stale(self, summary: summaries.Summary) -> Bool {
  @late.all().any(late => summary.first.time <= late.time <= summary.last.time)
}

test "blocks pile up like the digits of a number" {
  var file = new_file(), pyramid = Pyramid.new(pairs)
  add_to(edit pyramid, edit file, each_second([i32(0); 11]))
  expect pyramid.roots().map(block => Int(block.reading_count)) == [8, 2]
  expect pyramid.recent == [reading_at(10, 0)] and pyramid.late.count() == 0
}

test "a late reading makes only the blocks around it stale, and rewrites none" {
  var file = new_file(), pyramid = Pyramid.new(pairs)
  add_to(edit pyramid, edit file, each_second([i32(0); 11]))
  size = file.size()
  add_to(edit pyramid, edit file, [reading_at(each(8, 9), 5)])
  expect pyramid.roots().map(block => pyramid.is_stale(block.summary)) == [false, true]
  expect pyramid.late.count() == 1 and file.size() == size
}

test "one late reading too many starts a refresh" {
  var file = new_file(), pyramid = Pyramid.new(pairs)
  add_to(edit pyramid, edit file, each_second([i32(0); 8]))
  add_to(edit pyramid, edit file, each_second([1, 2, 3]))
  expect pyramid.late.count() == 3
  add_to(edit pyramid, edit file, [reading_at(3, 4)])
  expect pyramid.late.count() == 0
  expect pyramid.readings(file) == each_second([1, 2, 3, 4, 0, 0, 0, 0])
}

test "readings that arrive backward still make a low pyramid" {
  var file = new_file()
  var pyramid = Pyramid.new(Shape { block_size: 2, fanout: each(2, 3, 4), max_late: 0 })
  for n in reverse 0..64 { add_to(edit pyramid, edit file, [reading_at(n, 0)]) }
  expect pyramid.readings(file) == each_second([i32(0); 64])
  expect pyramid.levels.size <= 7
}

test "an outage that's filled in from its start still makes a low pyramid" {
  var file = new_file()
  var pyramid = Pyramid.new(Shape { block_size: 2, fanout: each(2, 3, 4), max_late: 0 })
  add_to(edit pyramid, edit file, [reading_at(63, 0)])
  for n in 0..63 { add_to(edit pyramid, edit file, [reading_at(n, 0)]) }
  expect pyramid.readings(file) == each_second([i32(0); 64])
  expect pyramid.levels.size <= 7
}

test "a pyramid has the latest reading for each time" (batches: List<Batch>) {
  var file = new_file(), pyramid = Pyramid.new(pairs), expected = Model {}
  for batch in batches {
    add_to(edit pyramid, edit file, expected.add(batch))
    readings = expected.readings()
    expect pyramid.readings(file) == readings
    expect pyramid.time_span()?.0 == readings.first()?.time
    expect pyramid.time_span()?.1 == readings.last()?.time
  }
}

test "a saved pyramid whose parts are out of order isn't restored" {
  var file = new_file(), pyramid = Pyramid.new(pairs)
  add_to(edit pyramid, edit file, each_second([i32(0); 7]))
  add_to(edit pyramid, edit file, [reading_at(5, 1)])
  saved = pyramid.into_saved()
  expect Pyramid.restore(saved)?.readings(file) == each_second([0, 0, 0, 0, 0, 1, 0])

  // The blocks are swapped, repeated, or end before the late reading.
  (low, high) = (saved.levels[0], saved.levels[1])
  levels: List<List<Block>> = each([high, low], [low, high + high], [[], high], [[], []])
  expect Pyramid.restore(SavedPyramid { ..saved, levels }) is none
}

// The pyramid has sixteen readings from second 100, and the first block on a level is damaged.
fn with_damage_on_level(level: Int, scene: fn(edit Pyramid, edit BlockFile)) {
  var file = new_file(), pyramid = Pyramid.new(Shape { ..pairs, max_late: 0 })
  add_to(edit pyramid, edit file, List.filled_by(16, n => reading_at(100 + n, 0)))
  var block = pyramid.roots()[0]
  for _ in level..3 {
    :children(children) = file.read(block) else panic("it's above the leaves")
    block = children[0]
  }

  file.sync()
  Fs.files["blocks"][block.place.offset] ^= 1
  scene(edit pyramid, edit file)
}

test "readings that stay late in a damaged block rewrite no block" {
  with_damage_on_level(each(0..=3), (edit pyramid, edit file) => {
    size = file.size()
    for value in [1, 2] {
      add_to(edit pyramid, edit file, [reading_at(101, i32(value))])
    }

    expect pyramid.late.all() == [reading_at(101, 2)] and file.size() == size
    expect refresh(edit pyramid, edit file) fails DamagedBlock { .. }
  })
}

test "an outage that's filled in just before a damaged block still makes a low pyramid" {
  with_damage_on_level(each(0..=3), (edit pyramid, edit file) => {
    for n in 0..100 { add_to(edit pyramid, edit file, [reading_at(n, 0)]) }
    expect pyramid.late.count() == 0 and pyramid.roots().sum(root => root.reading_count) == 116
    expect pyramid.levels.size <= 10
  })
}

test "a reading's first count still wins if it comes back after a correction" {
  var file = new_file(), pyramid = Pyramid.new(pairs)
  add_to(edit pyramid, edit file, each_second([1, 2, 3, 4]))
  add_to(edit pyramid, edit file, [reading_at(1, 9)])
  if each(false, true) { refresh(edit pyramid, edit file) }
  add_to(edit pyramid, edit file, each_second([1, 2, 3, 4])[..each(2, 4)])
  expect pyramid.readings(file) == each_second([1, 2, 3, 4])
}
