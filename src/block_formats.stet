// How a block is laid out. Its first byte says which form it has.
part of blocks

// No SavedBlock starts with either of these.
const leaf_tag: u8 = 1
const parent_tag: u8 = 2

// Replaces `trace` with a leaf's readings, or pushes a parent's children, the latest first.
fn decode(saved: [u8], edit trace: Trace, edit unread: List<Block>) -> Kind {
  claim if succeeds and result is :leaf { unread == old unread and trace.is_ascending() }
  claim if succeeds { (old unread).is_prefix_of(unread) }

  match saved.first() else fail Malformed {} {
    blocks.leaf_tag => {
      trace.unpack(saved[1..])
      :leaf
    }
    blocks.parent_tag => {
      decode_children(saved[1..], edit unread)
      :parent
    }
    else => decode_first_format(saved, edit trace, edit unread)
  }
}

fn encode_leaf(span: Span, summary: Summary, edit out: List<u8>) {
  out.push(leaf_tag)
  span.pack(summary, edit out)
}

// A parent has a record for each child. Every field has a fixed width, so nothing has to be parsed.
const record_size = 84

fn encode_parent(children: [Block], edit out: List<u8>) {
  out.push(parent_tag)
  for Block { summary, reading_count, place } in children {
    for key in [summary.first, summary.last, summary.lowest, summary.highest] {
      out.put_le_i64(key.time.micros())
      out.put_le32(u32.wrap(key.value))
    }

    out.put_le_i64(summary.longest_step.micros())
    out.put_le_i64(reading_count)
    out.put_le_i64(place.offset)
    out.put_le_i64(place.size)
    out.put_le32(place.checksum)
  }
}

fn decode_children(records: [u8], edit unread: List<Block>) {
  claim (old unread).is_prefix_of(unread)

  if records.is_empty() or records.size % record_size != 0 { fail Malformed {} }
  for at in reverse 0..records.size / record_size {
    unread.push(decode_child(records.chunk(at, record_size)) else fail Malformed {})
  }
}

inline fn decode_child(record: [u8]) -> Block? {
  require record.size == record_size

  Block {
    summary: Summary {
      first: try decode_reading(record, 0),
      last: try decode_reading(record, 12),
      lowest: try decode_reading(record, 24),
      highest: try decode_reading(record, 36),
      longest_step: try Duration.checked_from_micros(try record.le_i64(48)),
    },
    reading_count: try Size.of(record.load_le64(56)),
    place: Place {
      offset: try Size.of(record.load_le64(64)),
      size: try Size.of(record.load_le64(72)),
      checksum: record.load_le32(80),
    },
  }
}

inline fn decode_reading(record: [u8], at: Int) -> Reading? {
  time = try Moment.checked_from_micros(try record.le_i64(at))
  Reading { time, value: i32.wrap(record.load_le32(at + 8)) }
}

// Blocks were first saved in this form. It's still read, and compacting replaces it.
type SavedBlock = readings(PackedReadings) | children(List<Block>)
SavedBlock is Bytes { is_saved = true }

data PackedReadings { start: Moment, steps: List<Duration>, values: List<i32> }
  where values.size == steps.size + 1

fn decode_first_format(saved: [u8], edit trace: Trace, edit unread: List<Block>) -> Kind {
  claim if succeeds and result is :leaf { unread == old unread and trace.is_ascending() }
  claim if succeeds { (old unread).is_prefix_of(unread) }

  match take bytes.try_decode<SavedBlock>(saved) else fail Malformed {} {
    :readings(PackedReadings { start, steps, values }) => {
      trace.steady = none
      trace.values = values
      trace.times.clear()
      trace.times.grow_to(steps.size + 1, start.micros())
      var time = start.micros()
      for at, step in steps {
        invariant trace.times.size == steps.size + 1 and trace.times[at] == time

        if step <= 0s { fail Malformed {} }
        time = traces.Micros.of(time + step.micros()) else fail Malformed {}
        trace.times[at + 1] = time
      }

      :leaf
    }
    :children(children) => {
      for child in reverse children { unread.push(child) }
      :parent
    }
  }
}
