// The file of blocks. A block holds either readings or smaller blocks, and is never changed once
// it's written. Its summary and checksum are kept in whatever points to it, so a summary can be
// used without reading its block.
part block_formats

import bytes { Bytes }
import crc
import io
import ./damage { Damaged, DamagedBlock }
import ./divisions { divide, matches, within }
import ./permissions
import ./series { Reading, is_ascending }
import ./sharing
import ./summaries { Summary }
import ./traces { Malformed, Span, Trace }

// Long writes that end on a multiple of this are the quickest, both to make and to read back.
const write_size = 1 << 18

// The most that's read before it's needed.
const max_read_ahead = 1 << 15

pub data Place { offset: Size, size: Size, checksum: u32 }
pub data Block { summary: Summary, reading_count: Size, place: Place }
pub type Contents = readings(List<Reading>) | children(List<Block>)

pub spec fn summaries_of(blocks: [Block]) -> [Summary] { blocks.map(block => block.summary) }

// Each block ends before the next one starts.
pub spec fn are_in_order(blocks: [Block]) -> Bool {
  every j in 0..blocks.size {
    blocks[j].summary.first.time <= blocks[j].summary.last.time
      and every i in 0..j { blocks[i].summary.last.time < blocks[j].summary.first.time }
  }
}

pub fn check_order(blocks: [Block]) -> Bool {
  claim result == are_in_order(blocks)

  blocks.all(block => block.summary.first.time <= block.summary.last.time)
    and every at in 1..blocks.size {
      blocks[at - 1].summary.last.time < blocks[at].summary.first.time
    }
}

pub spec fn are_latest_first(blocks: [Block]) -> Bool {
  every j in 0..blocks.size {
    blocks[j].summary.first.time <= blocks[j].summary.last.time
      and every i in 0..j { blocks[j].summary.last.time < blocks[i].summary.first.time }
  }
}

pub spec fn has_same_ends(a: Block, b: Block) -> Bool {
  a.summary.first == b.summary.first and a.summary.last == b.summary.last
}

// If the children's summaries are right, so is their parent's.
fn parent_summary(children: [Block]) -> Summary {
  require children.size > 0
  claim result.first == children[0].summary.first
  claim result.last == children[children.size - 1].summary.last
  claim every readings: List<Reading> {
    if divide(summaries_of(children), readings) { result.describes(readings) }
  } by {
    divisions.joined_describes(summaries_of(children), readings)
  }

  var summary = children[0].summary
  for at in 1..children.size {
    invariant summary == divisions.joined(summaries_of(children)[..at])

    summary = summary.followed_by(children[at].summary)
  }

  summary
}

// The blocks are the file's first `written` bytes, followed by `unwritten`. An interrupted command
// may have left other bytes after them.
pub type BlockFile { file: io.File, written: Size, unwritten: List<u8> = [] }

pub fn BlockFile.open(folder: io.Folder, name: Str, size: Size) -> BlockFile {
  file = folder.open(name)
  sharing.mark_in_use(file)

  // This asks by name, since the mark came too late if the file has already left this store.
  stat = folder.stat(name) else fail file.error(:missing)
  if stat.size < size { fail Damaged { file: file.name } }
  BlockFile { file, written: size }
}

// Creates the file if `size` is 0, and cuts off whatever follows the first `size` bytes.
pub fn BlockFile.open_to_write(folder: io.Folder, name: Str, size: Size) -> BlockFile {
  file = folder.open_to_write(name, create: size == 0)
  actual_size = file.size()
  if actual_size < size { fail Damaged { file: file.name } }
  if actual_size > size { file.resize(size) }
  BlockFile { file, written: size }
}

// Cuts off whatever follows a file's first `size` bytes.
pub fn cut_file(folder: io.Folder, name: Str, size: Size) {
  file = folder.open_to_write(name, create: false)
  if file.size() > size { file.resize(size) }
}

// Makes an empty file, to take the place of another.
pub fn BlockFile.create(folder: io.Folder, name: Str, replacing: Str) -> BlockFile {
  file = permissions.create_successor(folder, name, replacing)
  folder.sync()
  BlockFile { file, written: 0 }
}

pub fn BlockFile.name(self) -> Text { @file.name }

pub fn BlockFile.size(self) -> Size { @written + @unwritten.size }

fn BlockFile.damaged(self) -> Damaged { Damaged { file: @file.name } }

fn BlockFile.damage_to(self, block: Block) -> DamagedBlock {
  DamagedBlock { file: @file.name, first: block.summary.first.time, last: block.summary.last.time }
}

// Unlike a Reader, this works out the block's whole summary again, and fails if it's wrong.
pub fn BlockFile.read(self, block: Block) -> Contents {
  claim if succeeds and result is :readings(readings) { block.summary.describes(readings) }
  claim if succeeds and result is :children(children) {
    children.size > 0 and are_in_order(children) and block.summary == parent_summary(children)
  }

  var reader = Reader.new(self), children = List<Block>()
  if reader.open(block, edit children) is :leaf {
    span = reader.trace.span()
    if span.summary() != block.summary or span.size() != block.reading_count {
      fail @damage_to(block)
    }

    return :readings(span.readings())
  }

  children.reverse()
  count = children.sum(child => i128(child.reading_count))
  if parent_summary(children) != block.summary or count != block.reading_count {
    fail @damage_to(block)
  }

  :children(children)
}

// Reads one block after another into the same memory. `buffer` begins with `loaded` bytes from the
// file's offset `start`.
pub type Reader {
  source: read BlockFile,
  buffer: List<u8> = [],
  start: Size = 0,
  loaded: Size = 0,
  pub readonly trace: Trace = Trace {},
}

pub type Kind = leaf | parent

pub fn Reader.new(source: read BlockFile) -> Reader { Reader { source } }

// Puts a leaf's readings in `trace`, or pushes a parent's children on `unread`, the latest first.
pub fn Reader.open(edit self, block: Block, edit unread: List<Block>) -> Kind {
  // Whatever the file holds, what's inside is in order of time, and has the summary's two ends.
  spec siblings = old unread.size
  claim if succeeds and result is :leaf {
    unread == old unread and is_leaf_of(block.summary, @trace.items())
  }

  claim if succeeds and result is :parent {
    unread.size > siblings
      and unread[..siblings] == old unread
      and are_children_of(block.summary, unread[siblings..])
  }

  Place { offset, size, checksum } = block.place
  if offset < @start or offset + size > @start + @loaded { @load(offset, size) }

  saved = @buffer[offset - @start..][..size]
  if crc.crc32(0, saved) != checksum { fail @source.damage_to(block) }
  start = unread.size
  kind = decode(saved, edit @trace, edit unread) catch Malformed(_) {
    fail @source.damage_to(block)
  }

  is_sound = match kind {
    :leaf => has_ends(block.summary, @trace.span())
    :parent => can_be_children(block.summary, unread[start..])
  }

  if not is_sound { fail @source.damage_to(block) }
  kind
}

// What the proof of a chart supposes of the file: that each block which a Reader has opened held
// its part of these readings. `--verify` tests that of every block.
pub spec fn opened_blocks_hold(stored: [Reading]) -> Bool {
  every Reader.open(reader, block, unread) returned kind {
    match kind {
      :leaf => reader.trace.items() == within(block.summary, stored)
      :parent => hold_all_of(unread, block.summary, stored)
    }
  }
}

// Whether those of the blocks that are inside a parent have its readings, and summarize them
// rightly.
pub spec fn hold_all_of(blocks: [Block], parent: Summary, stored: [Reading]) -> Bool {
  (every block in blocks {
    matches(block.summary, stored) or not parent.spans(block.summary.first.time)
  })
    and every reading in stored {
      cover(blocks, reading.time) or not parent.spans(reading.time)
    }
}

pub spec fn cover(blocks: [Block], time: Moment) -> Bool {
  any block in blocks { block.summary.spans(time) }
}

pub spec fn is_leaf_of(summary: Summary, readings: [Reading]) -> Bool {
  readings.size > 0
    and is_ascending(readings)
    and readings[0] == summary.first
    and readings[readings.size - 1] == summary.last
}

pub spec fn are_children_of(summary: Summary, children: [Block]) -> Bool {
  children.size > 0
    and are_latest_first(children)
    and children[children.size - 1].summary.first == summary.first
    and children[0].summary.last == summary.last
}

fn has_ends(summary: Summary, span: Span) -> Bool {
  span.size() > 0
    and span.reading(0) == summary.first
    and span.reading(span.size() - 1) == summary.last
}

fn can_be_children(summary: Summary, children: [Block]) -> Bool {
  claim result == are_children_of(summary, children)

  children.size > 0
    and children[children.size - 1].summary.first == summary.first
    and children[0].summary.last == summary.last
    and children.all(child => child.summary.first.time <= child.summary.last.time)
    and every at in 1..children.size {
      children[at].summary.last.time < children[at - 1].summary.first.time
    }
}

// Reads from one block through another in a single call, if they're close together.
pub fn Reader.read_ahead(edit self, first: Block, last: Block) {
  size = last.place.offset + last.place.size - first.place.offset
  if 0 < size <= max_read_ahead { @load(first.place.offset, size) }
}

fn Reader.load(edit self, offset: Size, size: Size) {
  source = @source
  if offset + size > source.size() { fail source.damaged() }

  @buffer.grow_to(size, 0)
  @loaded = 0
  on_disk = (source.written - offset).clamp(0, size)
  if source.file.read_at(offset, edit @buffer[..on_disk]) < on_disk { fail source.damaged() }
  if on_disk < size {
    rest = source.unwritten[offset + on_disk - source.written..offset + size - source.written]
    @buffer[on_disk..size].copy_from(rest)
  }

  (@start, @loaded) = (offset, size)
}

pub fn BlockFile.write_leaf(edit self, readings: [Reading]) -> Block {
  proved require is_ascending(readings)
  claim if succeeds { result.summary.describes(readings) }

  @write_span(Trace.of(readings).span())
}

pub fn BlockFile.write_span(edit self, span: Span) -> Block {
  proved require is_ascending(span.items())
  claim if succeeds { result.summary.describes(span.items()) }

  (summary, start) = (span.summary(), @unwritten.size)
  encode_leaf(span, summary, edit @unwritten)
  Block { summary, reading_count: span.size(), place: @end_block(start) }
}

pub fn BlockFile.write_parent(edit self, children: [Block]) -> Block {
  proved require children.size > 0, are_in_order(children)
  claim if succeeds { result.summary.first == children[0].summary.first }
  claim if succeeds {
    result.summary.last == children[children.size - 1].summary.last
  }

  claim every readings: List<Reading> {
    if succeeds and divide(summaries_of(children), readings) { result.summary.describes(readings) }
  }

  (summary, start) = (parent_summary(children), @unwritten.size)
  encode_parent(children, edit @unwritten)
  Block {
    summary,
    reading_count: children.sum(child => child.reading_count),
    place: @end_block(start),
  }
}

// Writes blocks of another file, and all the blocks below them, to this one.
pub fn BlockFile.write_copies(edit self, edit source: Reader, blocks: [Block]) -> List<Block> {
  claim if succeeds {
    result.size == blocks.size
      and every at in 0..blocks.size { has_same_ends(result[at], blocks[at]) }
  }

  var copies = List<Block>()
  for block in blocks { copies.push(@write_copy(edit source, block)) }

  copies
}

fn BlockFile.write_copy(edit self, edit source: Reader, block: Block) -> Block {
  claim if succeeds { has_same_ends(result, block) }

  var children = List<Block>()
  if source.open(block, edit children) is :leaf { return @write_span(source.trace.span()) }

  children.reverse()
  copies = @write_copies(edit source, children)
  @write_parent(copies)
}

// Copies another file's bytes unchecked, so that each block has the same place here as there.
pub fn BlockFile.overwrite_with(edit self, source: BlockFile) {
  @cut_to(0)
  var reader = Reader.new(source)
  while @written < source.size() {
    size = min(source.size() - @written, write_size)
    reader.load(@written, size)
    @unwritten.extend(reader.buffer[..size])
    @write_out(size)
  }
}

// Returns the place of the block that was just added to `unwritten`, from `start`.
fn BlockFile.end_block(edit self, start: Int) -> Place {
  saved = @unwritten[start..]
  place = Place { offset: @written + start, size: saved.size, checksum: crc.crc32(0, saved) }
  ready = @size() - @size() % write_size - @written
  if ready > 0 { @write_out(ready) }
  place
}

fn BlockFile.write_out(edit self, count: Size) {
  @file.write_at(@written, @unwritten[..count])
  @unwritten.remove_range(0, count)
  @written += count
}

// Drops the blocks after the first `size` bytes. None of them may have been committed.
pub fn BlockFile.cut_to(edit self, size: Size) {
  if size < @written {
    @file.resize(size)
    @written = size
  }

  @unwritten.truncate(size - @written)
}

pub fn BlockFile.sync(edit self) {
  // All the blocks are written out, and none of them after the sync.
  claim if succeeds { @unwritten.is_empty() }
  claim before io.File.write_at(_, _, _) { io.File.sync never called }

  if not @unwritten.is_empty() { @write_out(@unwritten.size) }
  @file.sync()
}
