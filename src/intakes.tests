import bytes
import random
import system { FakeDisk }
import ./model { Batch, Model }
import ./pyramids { Shape }
import ./samples { add_to, each_second, new_file, reading_at, refresh }
import ./traces { Trace }
import ./summaries

with Fs, Disk, FileInfo, FileControl = FakeDisk.new()

// Each block's summary and each leaf's readings, but not where they are in the file.
fn Pyramid.contents(self, file: BlockFile) -> List<(summaries.Summary, List<Reading>)> {
  var contents = List<(summaries.Summary, List<Reading>)>(), unread = @roots()
  while unread.pop() is some(block) {
    match file.read(block) {
      :readings(readings) => contents.push((block.summary, readings))
      :children(children) => {
        contents.push((block.summary, []))
        unread.append(children)
      }
    }
  }

  contents
}

fn check_against_plain(shape: Shape, batch_size: Size, spans: [List<Reading>]) {
  var plain = Pyramid.new(shape), plain_file = new_file("plain")
  for batch in spans.flatten().chunks(batch_size) { add_to(edit plain, edit plain_file, batch) }

  var pyramid = Pyramid.new(shape), file = new_file()
  var intake = Intake.new(batch_size), findings = Findings.new(:add)
  for span in spans {
    intake.add(edit pyramid, edit file, Trace.of(span).span(), edit findings)
  }

  intake.end_batch(edit pyramid, edit file, edit findings)

  expect intake.count == spans.sum(span => span.size)
  expect pyramid.contents(file) == plain.contents(plain_file)
  expect pyramid.levels.map(level => level.size) == plain.levels.map(level => level.size)
  expect pyramid.late.all() == plain.late.all() and pyramid.recent == plain.recent

  // Blocks that were taken back leave nothing behind.
  expect file.size() == plain_file.size()
}

type Tiny = Int where 2 <= it <= 4
type BatchSize = Int where 1 <= it <= 40

test "the pyramid is the one that adding whole batches gives" (
  block_size: Tiny,
  fanout: Tiny,
  batch_size: BatchSize,
  batches: List<Batch>,
) {
  var model = Model {}
  spans = batches.map(batch => model.add(batch))
  check_against_plain(Shape { block_size, fanout, max_late: 5 }, batch_size, spans)
}

test "a reading that's out of order takes back its own batch's blocks, and no others" {
  steady = each_second(List.filled_by(30, n => i32(n % 7)))
  spans: List<List<Reading>> = [steady[..5], steady[5..], [reading_at(each(0, 20, 29), 9)]]
  check_against_plain(Shape { block_size: 3, fanout: 2, max_late: 5 }, each(16, 30, 31), spans)
}

// The size of the file of blocks, and all that the manifest has but the places of its blocks. Those
// depend on the order of writing, and a larger offset can take a byte more.
data Room { blocks_size: Int, root_counts: List<Int>, late: List<Reading>, recent: List<Reading> }

fn Pyramid.room(self, file: BlockFile) -> Room {
  root_counts = @levels.map(level => Int(level.size))
  Room { blocks_size: file.size(), root_counts, late: @late.all(), recent: @recent }
}

fn Pyramid.add_input(edit self, edit file: BlockFile, batch_size: Size, readings: [Reading]) {
  var intake = Intake.new(batch_size), findings = Findings.new(:add)
  intake.add(edit self, edit file, Trace.of(readings).span(), edit findings)
  intake.end_batch(edit self, edit file, edit findings)
  expect intake.count == readings.size
}

type MaxLate = Int where 0 <= it <= 60

test "readings that a store has already take no room, whichever they are and in any order" (
  block_size: Tiny,
  fanout: Tiny,
  max_late: MaxLate,
  batch_size: BatchSize,
  batches: List<Batch>,
  seed: u64,
) {
  var pyramid = Pyramid.new(Shape { block_size, fanout, max_late }), file = new_file()
  var model = Model {}, rng = random.new(seed)
  for batch in batches { pyramid.add_input(edit file, batch_size, model.add(batch)) }
  refresh(edit pyramid, edit file)

  var again = model.readings().filter(_ => rng.below(4) > 0)
  if each(false, true) { rng.shuffle(edit again) }
  before = (file.size(), bytes.encode(pyramid.into_saved()))
  pyramid.add_input(edit file, batch_size, again)
  expect (file.size(), bytes.encode(pyramid.into_saved())) == before
}

test "readings that a store has already take no room among new ones" (
  block_size: Tiny,
  fanout: Tiny,
  max_late: Tiny,
  stored: List<i8>,
  fresh: Batch,
) {
  rooms = [false, true].map(has_repeats => {
    var pyramid = Pyramid.new(Shape { block_size, fanout, max_late }), model = Model {}
    var file = new_file()
    add_to(edit pyramid, edit file, model.add(:steady(stored)))
    again = if has_repeats { model.readings() } else { [] }
    add_to(edit pyramid, edit file, again + model.add(fresh))
    pyramid.room(file)
  })

  expect rooms[0] == rooms[1]
}

type Growths = List<List<i8>> where it.size <= 8

test "a growing input that's added again and again takes the room of adding it once" (
  block_size: Tiny,
  fanout: Tiny,
  max_late: MaxLate,
  batch_size: BatchSize,
  growths: Growths,
) {
  shape = Shape { block_size, fanout, max_late }
  var pyramid = Pyramid.new(shape), file = new_file(), model = Model {}
  for values in growths {
    _ = model.add(:steady(values))
    pyramid.add_input(edit file, batch_size, model.readings())
  }

  var once = Pyramid.new(shape), once_file = new_file("once")
  once.add_input(edit once_file, batch_size, model.readings())
  expect pyramid.room(file) == once.room(once_file)
}
