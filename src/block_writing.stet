// Adds blocks to the end of a file. They wait in memory until there are enough for a long write.
part of blocks

// Long writes that end on a multiple of this are the quickest, both to make and to read back.
const write_size = 1 << 18

pub fn BlockFile.write_leaf(edit self, readings: [Reading]) -> Block {
  proved require is_ascending(readings)
  claim if succeeds { result.summary.describes(readings) }

  @write_span(Trace.of(readings).span())
}

pub fn BlockFile.write_span(edit self, span: Span) -> Block {
  proved require is_ascending(span.items())
  claim if succeeds { result.summary.describes(span.items()) }

  (summary, start) = (span.summary(), @unwritten.size)
  encode_leaf(span, summary, edit @unwritten)
  Block { summary, reading_count: span.size(), place: @end_block(start) }
}

pub fn BlockFile.write_parent(edit self, children: [Block]) -> Block {
  proved require children.size > 0, are_in_order(children)
  claim if succeeds { result.summary.first == children[0].summary.first }
  claim if succeeds {
    result.summary.last == children[children.size - 1].summary.last
  }

  claim every readings: List<Reading> {
    if succeeds and divide(summaries_of(children), readings) { result.summary.describes(readings) }
  }

  (summary, start) = (parent_summary(children), @unwritten.size)
  encode_parent(children, edit @unwritten)
  Block {
    summary,
    reading_count: children.sum(child => child.reading_count),
    place: @end_block(start),
  }
}

// Writes blocks of another file, and all the blocks below them, to this one.
pub fn BlockFile.write_copies(edit self, edit source: Reader, blocks: [Block]) -> List<Block> {
  claim if succeeds {
    result.size == blocks.size
      and every at in 0..blocks.size { has_same_ends(result[at], blocks[at]) }
  }

  var copies = List<Block>()
  for block in blocks { copies.push(@write_copy(edit source, block)) }

  copies
}

fn BlockFile.write_copy(edit self, edit source: Reader, block: Block) -> Block {
  claim if succeeds { has_same_ends(result, block) }

  var children = List<Block>()
  if source.open(block, edit children) is :leaf { return @write_span(source.trace.span()) }

  children.reverse()
  copies = @write_copies(edit source, children)
  @write_parent(copies)
}

// Copies another file's bytes unchecked, so that each block has the same place here as there.
pub fn BlockFile.overwrite_with(edit self, source: BlockFile) {
  @cut_to(0)
  var reader = Reader.new(source)
  while @written < source.size() {
    size = min(source.size() - @written, write_size)
    reader.load(@written, size)
    @unwritten.extend(reader.buffer[..size])
    @write_out(size)
  }
}

// Returns the place of the block that was just added to `unwritten`, from `start`.
fn BlockFile.end_block(edit self, start: Int) -> Place {
  saved = @unwritten[start..]
  place = Place { offset: @written + start, size: saved.size, checksum: crc.crc32(0, saved) }
  ready = @size() - @size() % write_size - @written
  if ready > 0 { @write_out(ready) }
  place
}

fn BlockFile.write_out(edit self, count: Size) {
  @file.write_at(@written, @unwritten[..count])
  @unwritten.remove_range(0, count)
  @written += count
}

// Drops the blocks after the first `size` bytes. None of them may have been committed.
pub fn BlockFile.cut_to(edit self, size: Size) {
  if size < @written {
    @file.resize(size)
    @written = size
  }

  @unwritten.truncate(size - @written)
}

pub fn BlockFile.sync(edit self) {
  // All the blocks are written out, and none of them after the sync.
  claim if succeeds { @unwritten.is_empty() }
  claim before io.File.write_at(_, _, _) { io.File.sync never called }

  if not @unwritten.is_empty() { @write_out(@unwritten.size) }
  @file.sync()
}
