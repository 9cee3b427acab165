// The file of blocks. A block holds either readings or smaller blocks, and is never changed once
// it's written. Its summary and checksum are kept in whatever points to it, so a summary can be
// used without reading its block.
import bytes { Bytes }
import crc
import io
import ./series { Reading }
import ./summaries { Summary }

pub data Place { offset: Size, size: Size, checksum: u32 }
pub data Block { summary: Summary, reading_count: Size, place: Place }
pub type Contents = readings(List<Reading>) | children(List<Block>)

pub data Damaged { file: Text }

Damaged is Shown {
  fn text(self) -> LogLine { "{@file} is damaged" }
}

// Lists of numbers are saved at the narrowest width that fits, so steps take less room than times.
data PackedReadings { start: Moment, steps: List<Duration>, values: List<i32> }
  where values.size == steps.size + 1

type SavedBlock = readings(PackedReadings) | children(List<Block>)
SavedBlock is Bytes { is_saved = true }

fn pack(readings: [Reading]) -> PackedReadings {
  PackedReadings {
    start: readings[0].time,
    steps: List.filled_by(readings.size - 1, at => readings[at + 1].time - readings[at].time),
    values: readings.map(reading => reading.value),
  }
}

fn unpack(packed: PackedReadings) -> List<Reading> {
  var readings = packed.values.map(value => Reading { time: packed.start, value })
  for at, step in packed.steps { readings[at + 1].time = readings[at].time + step }
  readings
}

// `size` is where the blocks end. An interrupted command may have left bytes after that.
pub type BlockFile { file: io.File, pub readonly size: Size }

pub fn BlockFile.open(path: Path, size: Size) -> BlockFile {
  file = io.open(path)
  if file.size() < size { fail Damaged { file: file.name } }
  BlockFile { file, size }
}

// Creates the file if `size` is 0, and cuts off whatever follows the first `size` bytes.
pub fn BlockFile.open_to_write(path: Path, size: Size) -> BlockFile {
  file = io.open_to_write(path, create: size == 0)
  if file.size() < size { fail Damaged { file: file.name } }
  file.resize(size)
  BlockFile { file, size }
}

pub fn BlockFile.read(self, block: Block) -> Contents {
  saved = @file.read_exact(block.place.offset, block.place.size) else fail @damaged()
  if crc.crc32(0, saved) != block.place.checksum { fail @damaged() }
  match bytes.try_decode<SavedBlock>(saved) else fail @damaged() {
    :readings(packed) => :readings(unpack(packed))
    :children(children) => :children(children)
  }
}

fn BlockFile.damaged(self) -> Damaged { Damaged { file: @file.name } }

pub fn BlockFile.write_leaf(edit self, readings: [Reading]) -> Block {
  place = @append(:readings(pack(readings)))
  Block { summary: summaries.summarize(readings), reading_count: readings.size, place }
}

pub fn BlockFile.write_parent(edit self, children: [Block]) -> Block {
  var summary = children[0].summary
  for child in children[1..] { summary = summary.followed_by(child.summary) }
  place = @append(:children(children))
  Block { summary, reading_count: children.sum(child => child.reading_count), place }
}

// Writes a block of another file, and all the blocks below it, to this one.
pub fn BlockFile.write_copy(edit self, source: BlockFile, block: Block) -> Block {
  match source.read(block) {
    :readings(readings) => @write_leaf(readings)
    :children(children) => @write_parent(children.map(child => @write_copy(source, child)))
  }
}

fn BlockFile.append(edit self, block: SavedBlock) -> Place {
  saved = bytes.encode(block)
  place = Place { offset: @size, size: saved.size, checksum: crc.crc32(0, saved) }
  @file.write_at(@size, saved)
  @size += saved.size
  place
}

pub fn BlockFile.sync(self) { @file.sync() }
