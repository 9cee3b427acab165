// The file of blocks. A block holds either readings or smaller blocks, and is never changed once
// it's written. Its summary and checksum are kept in whatever points to it, so a summary can be
// used without reading its block.
part block_formats, block_reading, block_specs, block_writing

import bytes { Bytes }
import crc
import io
import ./damage { Damaged, DamagedBlock }
import ./divisions { divide, matches, within }
import ./permissions
import ./series { Reading, is_ascending }
import ./sharing
import ./summaries { Summary }
import ./traces { Malformed, Span, Trace }

pub data Place { offset: Size, size: Size, checksum: u32 }
pub data Block { summary: Summary, reading_count: Size, place: Place }
pub type Contents = readings(List<Reading>) | children(List<Block>)

pub fn check_order(blocks: [Block]) -> Bool {
  claim result == are_in_order(blocks)

  blocks.all(block => block.summary.first.time <= block.summary.last.time)
    and every at in 1..blocks.size {
      blocks[at - 1].summary.last.time < blocks[at].summary.first.time
    }
}

// If the children's summaries are right, so is their parent's.
fn parent_summary(children: [Block]) -> Summary {
  require children.size > 0
  claim result.first == children[0].summary.first
  claim result.last == children[children.size - 1].summary.last
  claim every readings: List<Reading> {
    if divide(summaries_of(children), readings) { result.describes(readings) }
  } by {
    divisions.joined_describes(summaries_of(children), readings)
  }

  var summary = children[0].summary
  for at in 1..children.size {
    invariant summary == divisions.joined(summaries_of(children)[..at])

    summary = summary.followed_by(children[at].summary)
  }

  summary
}

// The blocks are the file's first `written` bytes, followed by `unwritten`. An interrupted command
// may have left other bytes after them.
pub type BlockFile { file: io.File, written: Size, unwritten: List<u8> = [] }

pub fn BlockFile.open(folder: io.Folder, name: Str, size: Size) -> BlockFile {
  file = folder.open(name)
  sharing.mark_in_use(file)

  // This asks by name, since the mark came too late if the file has already left this store.
  stat = folder.stat(name) else fail file.error(:missing)
  if stat.size < size { fail Damaged { file: file.name } }
  BlockFile { file, written: size }
}

// Creates the file if `size` is 0, and cuts off whatever follows the first `size` bytes.
pub fn BlockFile.open_to_write(folder: io.Folder, name: Str, size: Size) -> BlockFile {
  file = folder.open_to_write(name, create: size == 0)
  actual_size = file.size()
  if actual_size < size { fail Damaged { file: file.name } }
  if actual_size > size { file.resize(size) }
  BlockFile { file, written: size }
}

// Cuts off whatever follows a file's first `size` bytes.
pub fn cut_file(folder: io.Folder, name: Str, size: Size) {
  file = folder.open_to_write(name, create: false)
  if file.size() > size { file.resize(size) }
}

// Makes an empty file, to take the place of another.
pub fn BlockFile.create(folder: io.Folder, name: Str, replacing: Str) -> BlockFile {
  file = permissions.create_successor(folder, name, replacing)
  folder.sync()
  BlockFile { file, written: 0 }
}

pub fn BlockFile.name(self) -> Text { @file.name }

pub fn BlockFile.size(self) -> Size { @written + @unwritten.size }
