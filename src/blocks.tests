import system { FakeDisk }
import ./samples { new_file, here, each_second }

with Fs, Disk, FileInfo, FileControl = FakeDisk.new()

test "any readings read back as they were written" (first: Reading, others: List<Reading>) {
  readings = series.in_order(others + [first])
  var file = new_file()
  leaf = file.write_leaf(readings)
  expect file.read(leaf) == :readings(readings)
  file.sync()
  expect BlockFile.open(here(), "blocks", file.size()).read(leaf) == :readings(readings)
}

test "a parent has the summary of all its children's readings" {
  readings = each_second([3, 9, -2, 4])
  var file = new_file()
  children: List<Block> = [file.write_leaf(readings[..2]), file.write_leaf(readings[2..])]
  parent = file.write_parent(children)
  expect parent.summary == summaries.summarize(readings) and parent.reading_count == 4
  expect file.read(parent) == :children(children)
}

test "a change to any byte of a block is reported" {
  var file = new_file()
  leaf = file.write_leaf(each_second([3, 9, -2]))
  file.sync()
  var saved = io.read("blocks")
  saved[each(0..saved.size)] ^= 1
  Fs.files["blocks"] = saved
  expect BlockFile.open(here(), "blocks", file.size()).read(leaf) fails DamagedBlock {
    file: "blocks",
    ..,
  }
}

test "a file that's too short is reported, and one that's too long is cut before it's added to" {
  Fs.files["blocks"] = [1, 2, 3]
  expect BlockFile.open(here(), "blocks", 4) fails Damaged { .. }
  expect BlockFile.open_to_write(here(), "blocks", 4) fails Damaged { .. }
  _ = BlockFile.open_to_write(here(), "blocks", 2)
  expect io.read("blocks") == [1, 2]
}

test "any children read back as they were written" (first: Block, others: List<Block>) {
  var saved = List<u8>(), trace = Trace {}, unread = List<Block>()
  encode_parent([first] + others, edit saved)
  expect decode(saved, edit trace, edit unread) == :parent
  expect unread.reversed() == [first] + others
}

test "a file can be cut back, whether or not the blocks after that were written out" {
  var file = new_file()
  kept = file.write_leaf(each_second([1]))
  _ = file.write_leaf(each_second([2, 3, 4]))
  if each(false, true) { file.sync() }
  file.cut_to(kept.place.size)
  next = file.write_leaf(each_second([5]))
  file.sync()
  expect io.read("blocks").size == kept.place.size + next.place.size
  expect [kept, next].map(leaf => file.read(leaf))
    == [:readings(each_second([1])), :readings(each_second([5]))]
}

test "blocks read back while only some of their bytes have been written out" {
  Fs.files["blocks"] = List.filled(write_size - 28, 0)
  var file = BlockFile.open_to_write(here(), "blocks", write_size - 28)
  parts = List.filled_by(4, n => each_second([i32(n), 9, -2]))
  leaves = parts.map(part => file.write_leaf(part))
  expect leaves[2].place.offset < file.written < leaves[3].place.offset

  var reader = Reader.new(file), unread = List<Block>()
  if each(false, true) { reader.read_ahead(leaves[0], leaves[3]) }
  for at, leaf in leaves {
    expect reader.open(leaf, edit unread) == :leaf and reader.trace.span().readings() == parts[at]
  }
}

test "overwriting a file gives it just the other's committed bytes" {
  size = each(0, 5, write_size, 2 * write_size + 5)
  saved = List.filled_by(size + 3, n => u8(n % 251))
  Fs.files["source"] = saved
  var file = new_file()
  _ = file.write_leaf(each_second([1, 2]))
  if each(false, true) { file.sync() }
  file.overwrite_with(BlockFile.open(here(), "source", size))
  file.sync()
  expect io.read("blocks") == saved[..size]
}

// The checksums in these tests are right, as they would be if a faulty program had written them.
test "a summary that doesn't match its block is reported" {
  readings = each_second([3, 9, -2, 4])
  var file = new_file()
  parent = file.write_parent([file.write_leaf(readings[..2]), file.write_leaf(readings[2..])])
  block = each(file.write_leaf(readings), parent)
  summary = each(
    Summary { ..block.summary, first: readings[1] },
    Summary { ..block.summary, last: readings[2] },
    Summary { ..block.summary, lowest: readings[0] },
    Summary { ..block.summary, highest: readings[3] },
    Summary { ..block.summary, longest_step: 0s },
  )

  expect file.read(Block { ..block, summary }) fails DamagedBlock { .. }
  expect file.read(Block { ..block, reading_count: 3 }) fails DamagedBlock { .. }
}

test "a reader refuses a block that doesn't start and end where its summary does" {
  readings = each_second([3, 9, -2, 4])
  var file = new_file()
  parent = file.write_parent([file.write_leaf(readings[..2]), file.write_leaf(readings[2..])])
  block = each(file.write_leaf(readings), parent)
  summary = summaries.summarize(each(readings[1..], readings[..3]))
  var reader = Reader.new(file), unread = List<Block>()
  expect reader.open(Block { ..block, summary }, edit unread) fails DamagedBlock { .. }
}

// Writes any bytes as a block, under the summary of these readings.
fn BlockFile.forge(edit self, saved: [u8], readings: [Reading]) -> Block {
  start = @unwritten.size
  @unwritten.extend(saved)
  Block {
    summary: summaries.summarize(readings),
    reading_count: readings.size,
    place: @end_block(start),
  }
}

test "a reader refuses children or readings that are out of order" {
  readings = each_second([0, 0, 0, 0])
  var file = new_file(), parent = List<u8>()
  leaves = readings.map(reading => file.write_leaf([reading]))
  encode_parent([0, each(1, 2), 1, 3].map(at => leaves[at]), edit parent)

  steps: List<Duration> = each([2s, -1s, 2s], [1s, 0s, 2s])
  leaf = PackedReadings { start: readings[0].time, steps, values: [0, 0, 0, 0] }
  block = file.forge(each(parent, bytes.encode(SavedBlock.readings(leaf))), readings)
  var reader = Reader.new(file), unread = List<Block>()
  expect reader.open(block, edit unread) fails DamagedBlock { .. }
}
