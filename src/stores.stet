// A store is a folder with a file of blocks, and a manifest that points into it. A change appends
// its blocks, syncs them and then replaces the manifest, so it takes effect whole or not at all.
// Nothing that a manifest points to is overwritten, so readers never wait.
//
// A command opens the folder once, and reaches every file through it. So it stays with its store,
// even if that's moved and another takes its name.
//
// A file of blocks that's read-only, or shared with a linked copy, is never written. sharing.stet
// says why.
import io { Folder }
import ./blocks { BlockFile }
import ./damage { Damaged, DamagedBlock, Findings }
import ./manifests { Manifest, NoStore }
import ./pyramids { Pyramid, SavedPyramid, Shape }
import ./sharing
import ./station_logs { Amendment, StationLog }
import ./turns

pub type Store {
  generation: Size,
  pub pyramid: Pyramid,
  pub file: BlockFile,
  pub readonly log: StationLog,
}

// The command that a change is made for.
pub type Purpose = init | add | log | refresh | compact

// A store that's already there keeps its readings and its shape.
pub fn create(path: Path, shape: Shape) {
  folder = Folder.open_or_create(path)
  _lock = turns.wait_for_turn(folder)

  // An old store is committed again too, since the run that made it may have died before its sync.
  if manifests.exists(folder) {
    return make_change(folder, manifests.load(folder), :init, (edit _store, edit _findings) => {})
  }

  // Blocks without a manifest are what's left of a store, and a new one would overwrite them.
  if folder.list().any(entry => generation_of(entry.name) is not none and entry.stat.size > 0) {
    fail Damaged { file: folder.name }
  }

  file = BlockFile.open_to_write(folder, blocks_name(1), 0)
  commit(folder, Store { generation: 1, pyramid: Pyramid.new(shape), file, log: StationLog {} })
}

// Returns the store as it is now. Later changes don't affect it.
pub fn open(path: Path) -> Store {
  open_latest(Folder.open_to_read(path) catch io.Error { reason: :missing, .. } {
    fail NoStore { folder: path.display() }
  })
}

// Starts again if the blocks move to a new file just after the manifest is loaded.
fn open_latest(folder: Folder) -> Store {
  Manifest { generation, blocks_size, pyramid, log } = manifests.load(folder)
  file = BlockFile.open(folder, blocks_name(generation), blocks_size) catch io.Error(e) {
    was_compacted = e.reason is :missing and manifests.load(folder).generation != generation
    if was_compacted { return open_latest(folder) }
    fail e
  }

  Store { generation, pyramid: restore(folder, pyramid), file, log }
}

// Waits for any other change. If `apply` fails, nothing changes.
pub fn change<E>(path: Path, purpose: Purpose, apply: fn(edit Store, edit Findings) fails E) {
  claim before manifests.load(_) { Folder.lock returned _ }

  in_turn(path, (folder, manifest) => make_change(folder, manifest, purpose, apply))
}

// Waits for any other change, and returns the new log.
pub fn amend_log(path: Path, amendment: Amendment) -> StationLog {
  claim before manifests.load(_) { Folder.lock returned _ }

  in_turn(path, (folder, manifest) => {
    log = manifest.log.amended(amendment)
    make_change(folder, manifest, :log, (edit store, edit _findings) => { store.log = log })
    log
  })
}

// Frees the space of the blocks that refreshes have replaced, by moving the rest to a new file.
pub fn compact(path: Path) {
  change(path, :compact, (edit _store, edit _findings) => {})
}

fn in_turn<T: Owned, E>(path: Path, work: fn(Folder, take Manifest) -> T fails E) -> T {
  folder = Folder.open_to_edit(path) catch io.Error { reason: :missing, .. } {
    fail NoStore { folder: path.display() }
  }

  _lock = turns.wait_for_turn(folder)
  work(folder, manifests.load(folder))
}

// Whether a change moves the blocks to a new file. The log is in the manifest, so blocks that are
// shared or read-only can stay so.
table needs_new_file(purpose: Purpose, is_writable: Bool) -> Bool {
  :compact | _     => true
  :log     | _     => false
  _        | true  => false
  _        | false => true
}

// Every change to an existing store goes through this, during its turn.
fn make_change<E>(
  folder: Folder,
  take manifest: Manifest,
  purpose: Purpose,
  apply: fn(edit Store, edit Findings) fails E,
) {
  Manifest { generation, blocks_size, pyramid: saved, log } = take manifest
  (name, pyramid) = (blocks_name(generation), restore(folder, saved))
  writable = if purpose is :compact { none } else { open_if_writable(folder, name, blocks_size) }
  is_writable = writable is not none
  file = take writable else BlockFile.open(folder, name, blocks_size)
  var store = Store { generation, pyramid, file, log }, findings = Findings.new(purpose)

  // A change that was killed may have left a copy. It's only spare now that this file has opened.
  remove_blocks(folder, generation + 1)
  {
    if needs_new_file(purpose, is_writable) { store = copy_blocks(folder, store, edit findings) }
    apply(edit store, edit findings)
    findings.check()
    commit(folder, store)
  } catch e {
    // If this fails too, the next change will free the space.
    free_uncommitted(folder, is_writable) catch _ {}
    fail e
  }
}

// Returns none if the file is shared or read-only. A copy that's linked later is safe,
// since a change leaves the committed blocks alone.
fn open_if_writable(folder: Folder, name: Str, size: Size) -> BlockFile? {
  if sharing.is_shared(folder, name, size) { return none }
  BlockFile.open_to_write(folder, name, size) catch io.Error { reason: :denied, .. } { none }
}

// Frees what a failed change wrote, at the end of the store's file or else in a new one. A commit
// that failed may still have taken effect, so this has to ask the manifest.
fn free_uncommitted(folder: Folder, was_in_place: Bool) {
  Manifest { generation, blocks_size, .. } = manifests.load(folder)
  if was_in_place {
    blocks.cut_file(folder, blocks_name(generation), blocks_size)
  } else {
    remove_blocks(folder, generation + 1)
  }
}

// If a block is damaged and the change may go on, the file is copied as it is.
fn copy_blocks(folder: Folder, source: Store, edit findings: Findings) -> Store {
  generation = source.generation + 1
  file = BlockFile.create(folder, blocks_name(generation), blocks_name(source.generation))
  var target = Store { generation, pyramid: source.pyramid, file, log: source.log }
  target.pyramid.move_blocks(source.file, edit target.file) catch DamagedBlock(e) {
    findings.note(:copying, e)
    findings.check()
    target.file.overwrite_with(source.file)
    target.pyramid = source.pyramid
  }

  target
}

fn remove_blocks(folder: Folder, generation: Int) {
  name = blocks_name(generation)
  if folder.exists(name) { folder.remove(name) }
}

fn restore(folder: Folder, take saved: SavedPyramid) -> Pyramid {
  Pyramid.restore(saved) else fail Damaged { file: folder.name_of(manifests.file_name) }
}

// Every change is saved here.
fn commit(folder: Folder, take store: Store) {
  // The manifest isn't replaced until the blocks have been synced.
  claim before manifests.save(_, _) { io.File.sync returned _ }

  store.file.sync()
  Store { generation, pyramid, file, log } = take store
  manifests.save(folder, Manifest {
    generation,
    blocks_size: file.size(),
    pyramid: pyramid.into_saved(),
    log,
  })

  // A compaction replaced these files, either just now or in a run that was then stopped.
  for name in folder.list_names() {
    if generation_of(name) is some(other) and other < generation { remove_blocks(folder, other) }
  }
}

// Whether a store may keep its readings in a file of this name.
pub fn is_file_name(name: Str) -> Bool {
  name == manifests.file_name or generation_of(name) is not none
}

// Returns none for a name that `blocks_name` never gives.
fn generation_of(name: Str) -> Int? {
  generation = try (try name.strip_prefix("blocks.")).to_int()
  if generation >= 1 and name == blocks_name(generation) { generation } else { none }
}

fn blocks_name(generation: Int) -> Text { "blocks.{generation}" }
