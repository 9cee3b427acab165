import system { FakeDisk }
import ./samples { each_second }

with Fs, Disk, FileInfo, FileControl = FakeDisk.new()

test "any readings read back as they were written" (first: Reading, others: List<Reading>) {
  readings = series.in_order(others + [first])
  var file = BlockFile.open_to_write("blocks", 0)
  leaf = file.write_leaf(readings)
  expect BlockFile.open("blocks", file.size).read(leaf) == :readings(readings)
}

test "a parent has the summary of all its children's readings" {
  readings = each_second([3, 9, -2, 4])
  var file = BlockFile.open_to_write("blocks", 0)
  children: List<Block> = [file.write_leaf(readings[..2]), file.write_leaf(readings[2..])]
  parent = file.write_parent(children)
  expect parent.summary == summaries.summarize(readings) and parent.reading_count == 4
  expect file.read(parent) == :children(children)
}

test "a change to any byte of a block is reported" {
  var file = BlockFile.open_to_write("blocks", 0)
  leaf = file.write_leaf(each_second([3, 9, -2]))
  var saved = io.read("blocks")
  saved[each(0..saved.size)] ^= 1
  Fs.files["blocks"] = saved
  expect BlockFile.open("blocks", file.size).read(leaf) fails Damaged { file: "blocks" }
}

test "a file that's too short is reported, and one that's too long is cut before it's added to" {
  Fs.files["blocks"] = [1, 2, 3]
  expect BlockFile.open("blocks", 4) fails Damaged { .. }
  expect BlockFile.open_to_write("blocks", 4) fails Damaged { .. }
  _ = BlockFile.open_to_write("blocks", 2)
  expect io.read("blocks") == [1, 2]
}
