// Finds the arrivals that a store's blocks have already. As late readings, they'd take room in the
// manifest, and then have their blocks written again just as they were.
import ./blocks { Block, BlockFile }
import ./damage { DamagedBlock, Findings }
import ./late_readings { LateReadings }
import ./series { Reading, is_ascending }
import ./timelines { Period }

// Returns the arrivals that aren't repeats. `roots` are in order of time. Once it has more than
// `max_late`, it keeps the rest too, since building them in will read their blocks anyway, and
// rewrites none that they leave as it was.
pub fn without_repeats(
  arrivals: [Reading],
  roots: [Block],
  late: LateReadings,
  max_late: Size,
  file: BlockFile,
  edit findings: Findings,
) -> List<Reading> {
  proved require is_ascending(arrivals), late.is_in_order()
  claim if succeeds {
    is_ascending(result) and every reading in result { arrivals.has(reading) }
  }

  // A count that comes back after a correction has to replace it, though its block has it too.
  claim every correction: Reading {
    if succeeds and late.has(correction) {
      every reading in arrivals { reading.time != correction.time or result.has(reading) }
    }
  }

  (some(first), some(last)) = (arrivals.first(), arrivals.last()) else return []
  corrections = late.around(Period { from: first.time, to: last.time + 1us })
  var search = Search { reader: blocks.Reader.new(file), unread: roots.reversed() }
  var kept = List<Reading>()
  kept.reserve(arrivals.size)
  for reading in arrivals {
    is_repeat = kept.size <= max_late
      and search.finds(reading, edit findings)
      and not has_time_of(corrections, reading)
    if not is_repeat { kept.push(reading) }
  }

  kept
}

fn has_time_of(readings: [Reading], reading: Reading) -> Bool {
  readings.get(series.count_before(readings, reading.time))?.time == reading.time
}

// Goes through the blocks in order of time. The next is the last of `unread`.
type Search { reader: blocks.Reader, unread: List<Block>, has_leaf: Bool = false }

// Whether a sound block has this reading, which has to be later than the one before.
fn Search.finds(edit self, reading: Reading, edit findings: Findings) -> Bool {
  while @unread.last() is some(next) and next.summary.first.time <= reading.time {
    _ = @unread.pop()
    @has_leaf = reading.time <= next.summary.last.time and @open(next, edit findings) is some(:leaf)
  }

  if not @has_leaf { return false }
  leaf = @reader.trace.span()
  at = leaf.count_before(reading.time)
  at < leaf.size() and leaf.reading(at) == reading
}

// Returns none if the block can't be read. That's no reason to refuse readings, which can be kept
// as late ones.
fn Search.open(edit self, block: Block, edit findings: Findings) -> blocks.Kind? {
  siblings = @unread.size
  @reader.open(block, edit @unread) catch e {
    if e is DamagedBlock(damaged) { findings.note(:finding_repeats, damaged) }
    @unread.truncate(siblings)
    none
  }
}
