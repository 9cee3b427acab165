// Reads blocks, and fails on any that isn't what its parent says.
part of blocks

// The most that's read before it's needed.
const max_read_ahead = 1 << 15

// Reads one block after another into the same memory. `buffer` begins with `loaded` bytes from the
// file's offset `start`.
pub type Reader {
  source: read BlockFile,
  buffer: List<u8> = [],
  start: Size = 0,
  loaded: Size = 0,
  pub readonly trace: Trace = Trace {},
}

pub type Kind = leaf | parent

pub fn Reader.new(source: read BlockFile) -> Reader { Reader { source } }

// Puts a leaf's readings in `trace`, or pushes a parent's children on `unread`, the latest first.
pub fn Reader.open(edit self, block: Block, edit unread: List<Block>) -> Kind {
  // Whatever the file holds, what's inside is in order of time, and has the summary's two ends.
  spec siblings = old unread.size
  claim if succeeds and result is :leaf {
    unread == old unread and is_leaf_of(block.summary, @trace.items())
  }

  claim if succeeds and result is :parent {
    unread.size > siblings
      and unread[..siblings] == old unread
      and are_children_of(block.summary, unread[siblings..])
  }

  Place { offset, size, checksum } = block.place
  if offset < @start or offset + size > @start + @loaded { @load(offset, size) }

  saved = @buffer[offset - @start..][..size]
  if crc.crc32(0, saved) != checksum { fail @source.damage_to(block) }
  start = unread.size
  kind = decode(saved, edit @trace, edit unread) catch Malformed(_) {
    fail @source.damage_to(block)
  }

  is_sound = match kind {
    :leaf => has_ends(block.summary, @trace.span())
    :parent => can_be_children(block.summary, unread[start..])
  }

  if not is_sound { fail @source.damage_to(block) }
  kind
}

fn has_ends(summary: Summary, span: Span) -> Bool {
  span.size() > 0
    and span.reading(0) == summary.first
    and span.reading(span.size() - 1) == summary.last
}

fn can_be_children(summary: Summary, children: [Block]) -> Bool {
  claim result == are_children_of(summary, children)

  children.size > 0
    and children[children.size - 1].summary.first == summary.first
    and children[0].summary.last == summary.last
    and children.all(child => child.summary.first.time <= child.summary.last.time)
    and every at in 1..children.size {
      children[at].summary.last.time < children[at - 1].summary.first.time
    }
}

// Reads from one block through another in a single call, if they're close together.
pub fn Reader.read_ahead(edit self, first: Block, last: Block) {
  size = last.place.offset + last.place.size - first.place.offset
  if 0 < size <= max_read_ahead { @load(first.place.offset, size) }
}

fn Reader.load(edit self, offset: Size, size: Size) {
  source = @source
  if offset + size > source.size() { fail source.damaged() }

  @buffer.grow_to(size, 0)
  @loaded = 0
  on_disk = (source.written - offset).clamp(0, size)
  if source.file.read_at(offset, edit @buffer[..on_disk]) < on_disk { fail source.damaged() }
  if on_disk < size {
    rest = source.unwritten[offset + on_disk - source.written..offset + size - source.written]
    @buffer[on_disk..size].copy_from(rest)
  }

  (@start, @loaded) = (offset, size)
}

// Unlike a Reader, this works out the block's whole summary again, and fails if it's wrong.
pub fn BlockFile.read(self, block: Block) -> Contents {
  claim if succeeds and result is :readings(readings) { block.summary.describes(readings) }
  claim if succeeds and result is :children(children) {
    children.size > 0 and are_in_order(children) and block.summary == parent_summary(children)
  }

  var reader = Reader.new(self), children = List<Block>()
  if reader.open(block, edit children) is :leaf {
    span = reader.trace.span()
    if span.summary() != block.summary or span.size() != block.reading_count {
      fail @damage_to(block)
    }

    return :readings(span.readings())
  }

  children.reverse()
  count = children.sum(child => i128(child.reading_count))
  if parent_summary(children) != block.summary or count != block.reading_count {
    fail @damage_to(block)
  }

  :children(children)
}

fn BlockFile.damaged(self) -> Damaged { Damaged { file: @file.name } }

fn BlockFile.damage_to(self, block: Block) -> DamagedBlock {
  DamagedBlock { file: @file.name, first: block.summary.first.time, last: block.summary.last.time }
}
