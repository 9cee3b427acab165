import system { FakeDisk }
import ./samples { each_second }

with Fs, Disk, FileInfo, FileControl = FakeDisk.new()

test "any readings read back as they were written" (first: Reading, others: List<Reading>) {
  readings = series.in_order(others + [first])
  var file = BlockFile.open_to_write("blocks", 0)
  leaf = file.write_leaf(readings)
  expect file.read(leaf) == :readings(readings)
  file.sync()
  expect BlockFile.open("blocks", file.size()).read(leaf) == :readings(readings)
}

test "a parent has the summary of all its children's readings" {
  readings = each_second([3, 9, -2, 4])
  var file = BlockFile.open_to_write("blocks", 0)
  children: List<Block> = [file.write_leaf(readings[..2]), file.write_leaf(readings[2..])]
  parent = file.write_parent(children)
  expect parent.summary == summaries.summarize(readings) and parent.reading_count == 4
  expect file.read(parent) == :children(children)
}

test "a change to any byte of a block is reported" {
  var file = BlockFile.open_to_write("blocks", 0)
  leaf = file.write_leaf(each_second([3, 9, -2]))
  file.sync()
  var saved = io.read("blocks")
  saved[each(0..saved.size)] ^= 1
  Fs.files["blocks"] = saved
  expect BlockFile.open("blocks", file.size()).read(leaf) fails Damaged { file: "blocks" }
}

test "a file that's too short is reported, and one that's too long is cut before it's added to" {
  Fs.files["blocks"] = [1, 2, 3]
  expect BlockFile.open("blocks", 4) fails Damaged { .. }
  expect BlockFile.open_to_write("blocks", 4) fails Damaged { .. }
  _ = BlockFile.open_to_write("blocks", 2)
  expect io.read("blocks") == [1, 2]
}

test "any children read back as they were written" (first: Block, others: List<Block>) {
  var saved = List<u8>(), trace = Trace {}, unread = List<Block>()
  encode_parent([first] + others, edit saved)
  expect decode(saved, edit trace, edit unread) == :parent
  expect unread.reversed() == [first] + others
}

test "a file can be cut back, whether or not the blocks after that were written out" {
  var file = BlockFile.open_to_write("blocks", 0)
  kept = file.write_leaf(each_second([1]))
  _ = file.write_leaf(each_second([2, 3, 4]))
  if each(false, true) { file.sync() }
  file.cut_to(kept.place.size)
  next = file.write_leaf(each_second([5]))
  file.sync()
  expect io.read("blocks").size == kept.place.size + next.place.size
  expect [kept, next].map(leaf => file.read(leaf))
    == [:readings(each_second([1])), :readings(each_second([5]))]
}

test "blocks read back while only some of their bytes have been written out" {
  Fs.files["blocks"] = List.filled(write_size - 28, 0)
  var file = BlockFile.open_to_write("blocks", write_size - 28)
  parts = List.filled_by(4, n => each_second([i32(n), 9, -2]))
  leaves = parts.map(part => file.write_leaf(part))
  expect leaves[2].place.offset < file.written < leaves[3].place.offset

  var reader = Reader.new(file), unread = List<Block>()
  if each(false, true) { reader.read_ahead(leaves[0], leaves[3]) }
  for at, leaf in leaves {
    expect reader.open(leaf, edit unread) == :leaf and reader.trace.span().readings() == parts[at]
  }
}
