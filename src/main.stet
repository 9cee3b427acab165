// tremor: the command that drives a store.
import cli
import error
import io
import time { Timestamp }
import ./axes
import ./bitmap_files
import ./blocks
import ./charts { Chart }
import ./damage { DamagedBlock }
import ./intakes { Intake }
import ./listings { Listing }
import ./manifests
import ./options { Command }
import ./requests { Request }
import ./scanners
import ./sharing
import ./shortcuts { Shortcut }
import ./station_logs { Amendment }
import ./stores { Store }
import ./turns

// Nothing else changes a file, so there's no way around the rules below.
claim never uses files except [
  files.read,
  io.Folder.open_or_create,
  io.Folder.open_to_edit,
  io.Folder.lock,
  io.File.lock,
  turns.join_queue,
  blocks.BlockFile.open_to_write,
  blocks.cut_file,
  blocks.BlockFile.create,
  blocks.BlockFile.write_out,
  blocks.BlockFile.cut_to,
  blocks.BlockFile.sync,
  manifests.save,
  stores.remove_blocks,
  bitmap_files.save,
]

// Only a commit replaces the manifest.
claim never uses manifests.save except [stores.commit]

// A file of blocks is removed only if it's newer than the manifest's, or once a manifest for a
// newer one has been saved.

claim before stores.remove_blocks(_, removed) {
  (any manifests.save(_, saved) returned _ { removed < saved.generation })
    or (last manifests.load returned loaded and removed > loaded.generation)
}

// A store's blocks are only opened to be cut or added to if no other store was found to use them.
claim before blocks.BlockFile.open_to_write(_, _, size) {
  last sharing.is_shared returned false or (size == 0 and manifests.exists returned false)
}

claim before blocks.cut_file(_, _, _) { last sharing.is_shared returned false }

fn add(folder: Path, input: Path?) {
  // Readings aren't reported as added until they're committed.
  claim before Console.print(_) { stores.commit returned _ }

  var intake = Intake.new(), warnings = Set<DamagedBlock>()
  stores.change(folder, :add, (edit store, edit findings) => {
    scanners.each_span(io.reader_or_stdin(input), span => {
      intake.add(edit store.pyramid, edit store.file, span, edit findings)
    })

    intake.end_batch(edit store.pyramid, edit store.file, edit findings)
    warnings = findings.warnings(store.file.name())
  })

  for block in warnings {
    Log.line("tremor: {block}, so any late readings in it stay late")
  }

  Console.print("added {intake.count.with_noun("reading", "readings")}")
}

fn chart(
  folder: Path,
  request: Request,
  bitmap_path: Path?,
  verify: Bool = false,
  explain: Bool = false,
) {
  // A chart that meets damage, or fails its check, saves no bitmap.
  claim before bitmap_files.save(_, _) {
    draw_and_print returned _ and (not verify or Chart.matches_every_reading returned true)
  }

  if bitmap_path is some(path) { bitmap_files.check_path(path, folder) }
  store = stores.open(folder)
  drawn = draw_and_print(store, request)
  if verify and not drawn.matches_every_reading(store, request) {
    fail error.other("drawing every reading gives a different chart")
  }

  if bitmap_path is some(path) { bitmap_files.save(path, drawn.bitmap) }
  if explain { io.print_error(explanation(drawn)) }
}

fn draw_and_print(store: Store, request: Request) -> Chart {
  Console.print(listings.heading)
  var listing = Listing.new()
  drawn = charts.draw(store, request, point => listing.add(point, lines => Stdout.write(lines)))
  listing.flush(lines => Stdout.write(lines))
  drawn
}

fn explanation(drawn: Chart) -> Text {
  (window, work) = (drawn.view.timeline.window, drawn.work)
  (bottom, top) = drawn.view.axis.ends()
  """
    time: {Timestamp.of(window.from)} to {Timestamp.of(window.to)}
    axis: {axes.format(bottom)} to {axes.format(top)}
    summaries used: {work.summaries_used}, for {work.readings_summarized} readings
    readings used one by one: {work.readings_used}
    blocks read: {work.blocks_read}, of which {work.stale_blocks} stale
    """
}

fn log(folder: Path, amendment: Amendment) {
  // An amended log isn't printed until it's committed, and one that's only printed takes no turn.
  spec only_prints = amendment == Amendment {}
  claim before Stdout.write(_) { only_prints or stores.commit returned _ }
  claim if only_prints { io.Folder.lock never called }

  current = if amendment == Amendment {} {
    stores.open(folder).log
  } else {
    stores.amend_log(folder, amendment)
  }

  Stdout.write(current.as_options())
}

fn refresh(folder: Path) {
  stores.change(folder, :refresh, (edit store, edit findings) => {
    store.pyramid.refresh(edit store.file, edit findings)
  })
}

fn info(folder: Path) {
  store = stores.open(folder)
  pyramid = store.pyramid
  if pyramid.time_span() is some((first, last)) {
    Console.print("first: {Timestamp.of(first)}")
    Console.print("last: {Timestamp.of(last)}")
  }

  Console.print("readings in blocks: {pyramid.roots().sum(block => block.reading_count)}")
  Console.print("recent readings: {pyramid.recent.size}")
  Console.print("late readings: {pyramid.late.count()}")
  Console.print("levels: {pyramid.levels.size}")
}

fn run(command: Command) {
  match command {
    :init(store, given) => stores.create(store.path(), given.shape())
    :add(store, file) => add(store.path(), file?.path())
    :chart(store, given) =>
      chart(store.path(), given.request(), given.bitmap?.path(), given.verify, given.explain)
    :log(store, given) => log(store.path(), given.amendment())
    :refresh(store) => refresh(store.path())
    :compact(store) => stores.compact(store.path())
    :info(store) => info(store.path())
  }
}

fn main() -> u8 {
  {
    match shortcuts.read(Env.args()) {
      some(Shortcut { store, request, bitmap }) => chart(store, request, bitmap)
      none => run(options.read() catch e { return cli.report(e) })
    }
  } catch e {
    return io.report(1, "tremor: {e}")
  }

  0
}
