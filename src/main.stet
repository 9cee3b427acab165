// tremor: the command that drives a store.
import cli
import io
import time { Timestamp }
import ./options { Command }
import ./pyramids { Shape }
import ./series { Reading }
import ./stores
import ./syntax

// How many readings of a long input are held in memory at once.
const batch_size = 1 << 20

data BadLine { line_number: Int, problem: syntax.Problem }

BadLine is Shown {
  fn text(self) -> LogLine { "nothing was added: line {@line_number}: {@problem.message}" }
}

fn add(folder: Path, input: Path?) {
  var added = 0
  stores.change(folder, (edit store) => {
    var batch = List<Reading>(), line_number = 0
    io.reader_or_stdin(input).each_line(line => {
      line_number += 1
      parsed = syntax.parse_line(line) catch problem { fail BadLine { line_number, problem } }
      reading = parsed else return
      batch.push(reading)
      added += 1
      if batch.size == batch_size { store.pyramid.add(edit store.file, replace(edit batch, [])) }
    })

    store.pyramid.add(edit store.file, batch)
  })

  Console.print("added {added.with_noun("reading", "readings")}")
}

fn info(folder: Path) {
  store = stores.open(folder)
  pyramid = store.pyramid
  if pyramid.time_span() is some((first, last)) {
    Console.print("first: {Timestamp.of(first)}")
    Console.print("last: {Timestamp.of(last)}")
  }

  Console.print("readings in blocks: {pyramid.roots().sum(block => block.reading_count)}")
  Console.print("recent readings: {pyramid.loose.size - pyramid.late_count()}")
  Console.print("late readings: {pyramid.late_count()}")
  Console.print("levels: {pyramid.levels.size}")
}

fn run(command: Command) {
  match command {
    :init(store, given) =>
      stores.create(store.path(), Shape { block_size: given.block_size, fanout: given.fanout })
    :add(store, file) => add(store.path(), file?.path())
    :info(store) => info(store.path())
  }
}

fn main() -> u8 {
  command = cli.read<Command>("tremor") catch e { return cli.report(e) }
  run(command) catch e { return io.report(1, "tremor: {e}") }
  0
}
