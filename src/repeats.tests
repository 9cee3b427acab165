import system { Disk, FakeDisk }
import ./samples { each_second, new_file }

with Fs, Disk, FileInfo, FileControl = FakeDisk.new()

test "readings are kept if their block can't be read, and the next block is still searched" {
  readings = each_second([3, 9, -2, 4])
  var file = new_file(), findings = Findings.new(:add)
  roots: List<Block> = [file.write_leaf(readings[..2]), file.write_leaf(readings[2..])]
  file.sync()
  late = LateReadings.none_yet()
  expect without_repeats(readings, roots, late, 9, file, edit findings).is_empty()

  Disk.read_at_yielding.answer_next(:failed(:other))
  expect without_repeats(readings, roots, late, 9, file, edit findings) == readings[..2]
}
