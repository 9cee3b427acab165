// A store is a folder with a file of blocks, and a manifest that points into it. A change appends
// its blocks, syncs them and then replaces the manifest, so it takes effect whole or not at all.
// Nothing that a manifest points to is overwritten, so readers never wait.
//
// A command opens the folder once, and reaches every file through it. So it stays with its store,
// even if that's moved and another takes its name.
//
// A copy that's made with hard links shares its file of blocks with the original, and each has its
// own idea of where the blocks end. So a shared file is left alone: a change starts by copying its
// store's blocks to a new one, as a compaction does. The two share the file's permissions as well,
// so one that's read-only is left alone in the same way.
import io { Folder }
import ./blocks { BlockFile, Damaged, DamagedBlock }
import ./manifests { Manifest, NoStore }
import ./pyramids { Pyramid, SavedPyramid, Shape }
import ./station_logs { Amendment, StationLog }
import ./turns

pub type Store {
  generation: Size,
  pub pyramid: Pyramid,
  pub file: BlockFile,
  pub readonly log: StationLog,
}

// A store that's already there keeps its readings and its shape.
pub fn create(path: Path, shape: Shape) {
  folder = Folder.open_or_create(path)
  _lock = turns.wait_for_turn(folder)

  // An old store is committed again too, since the run that made it may have died before its sync.
  if manifests.exists(folder) {
    return change_locked(folder, (edit _store) => {})
  }

  // Blocks without a manifest are what's left of a store, and a new one would overwrite them.
  if folder.list().any(entry => generation_of(entry.name) is not none and entry.stat.size > 0) {
    fail Damaged { file: folder.name }
  }

  file = BlockFile.open_to_write(folder, blocks_name(1), 0)
  commit(folder, Store { generation: 1, pyramid: Pyramid.new(shape), file, log: StationLog {} })
}

// Returns the store as it is now. Later changes don't affect it.
pub fn open(path: Path) -> Store {
  open_to_read(Folder.open_to_read(path) catch io.Error { reason: :missing, .. } {
    fail NoStore { folder: path.display() }
  })
}

fn open_to_read(folder: Folder) -> Store {
  Manifest { generation, blocks_size, pyramid, log } = manifests.load(folder)
  file = BlockFile.open(folder, blocks_name(generation), blocks_size) catch io.Error(e) {
    was_compacted = e.reason is :missing and manifests.load(folder).generation != generation
    if was_compacted { return open_to_read(folder) }
    fail e
  }

  Store { generation, pyramid: restore(folder, pyramid), file, log }
}

// Waits for any other change. If `apply` fails, nothing changes.
pub fn change<E>(path: Path, apply: fn(edit Store) fails E) {
  claim before manifests.load(_) { Folder.lock returned _ }

  folder = folder_to_edit(path)
  _lock = turns.wait_for_turn(folder)
  change_locked(folder, apply)
}

// Waits for any other change, and returns the new log. The log is in the manifest, so blocks that
// are shared or read-only can stay so.
pub fn amend_log(path: Path, amendment: Amendment) -> StationLog {
  claim before manifests.load(_) { Folder.lock returned _ }

  folder = folder_to_edit(path)
  _lock = turns.wait_for_turn(folder)
  manifest = manifests.load(folder)
  log = manifest.log.amended(amendment)
  var store = open_in_place(folder, manifest) else {
    remove_unfinished_copy(folder)
    open_to_read(folder)
  }

  store.log = log
  commit(folder, store)
  log
}

// Frees the space of the blocks that refreshes have replaced, by moving the rest to a new file.
pub fn compact(path: Path) {
  folder = folder_to_edit(path)
  _lock = turns.wait_for_turn(folder)
  change_in_new_file(folder, :refuse, (edit _store) => {})
}

fn change_locked<E>(folder: Folder, apply: fn(edit Store) fails E) {
  match take open_in_place(folder, manifests.load(folder)) {
    some(store) => change_in_place(folder, store, apply)
    none => change_in_new_file(folder, :keep, apply)
  }
}

// Returns none if the file of blocks is shared or read-only.
fn open_in_place(folder: Folder, take manifest: Manifest) -> Store? {
  if blocks.is_shared(folder, blocks_name(manifest.generation), manifest.blocks_size) {
    return none
  }

  open_to_write(folder, manifest) catch io.Error { reason: :denied, .. } { none }
}

// A copy that's linked meanwhile is safe, since this leaves the committed blocks alone.
fn change_in_place<E>(folder: Folder, take store: Store, apply: fn(edit Store) fails E) {
  {
    apply(edit store)
    commit(folder, store)
  } catch e {
    // Opening the store again frees the space. If that fails too, the next change will.
    _ = open_to_write(folder, manifests.load(folder)) catch _ {}
    fail e
  }
}

// What to do about a damaged block. A change that only copies the blocks because they're shared or
// read-only keeps it, or else a backup could stop the live feed.
type OnDamage = refuse | keep

fn change_in_new_file<E>(folder: Folder, on_damage: OnDamage, apply: fn(edit Store) fails E) {
  source = open_to_read(folder)
  remove_unfinished_copy(folder)
  {
    var store = copy_blocks(folder, source, on_damage)
    apply(edit store)
    commit(folder, store)
  } catch e {
    remove_unfinished_copy(folder) catch _ {}
    fail e
  }
}

// A commit that failed may still have taken effect, so this has to ask the manifest.
fn remove_unfinished_copy(folder: Folder) {
  remove_blocks(folder, manifests.load(folder).generation + 1)
}

fn copy_blocks(folder: Folder, source: Store, on_damage: OnDamage) -> Store {
  generation = source.generation + 1
  file = BlockFile.create(folder, blocks_name(generation), blocks_name(source.generation))
  var target = Store { generation, pyramid: source.pyramid, file, log: source.log }
  target.pyramid.move_blocks(source.file, edit target.file) catch DamagedBlock(e) {
    if on_damage is :refuse { fail e }
    target.file.overwrite_with(source.file)
    target.file.tolerate(e)
    target.pyramid = source.pyramid
  }

  target
}

// Frees what was never committed: any blocks at the file's end, and a failed compaction's copy.
fn open_to_write(folder: Folder, take manifest: Manifest) -> Store {
  Manifest { generation, blocks_size, pyramid: saved, log } = take manifest
  pyramid = restore(folder, saved)
  file = BlockFile.open_to_write(folder, blocks_name(generation), blocks_size)
  remove_blocks(folder, generation + 1)
  Store { generation, pyramid, file, log }
}

fn remove_blocks(folder: Folder, generation: Int) {
  name = blocks_name(generation)
  if folder.exists(name) { folder.remove(name) }
}

fn restore(folder: Folder, take saved: SavedPyramid) -> Pyramid {
  Pyramid.restore(saved) else fail Damaged { file: folder.name_of(manifests.file_name) }
}

// Every change is saved here.
fn commit(folder: Folder, take store: Store) {
  // The manifest isn't replaced until the blocks have been synced.
  claim before manifests.save(_, _) { io.File.sync returned _ }

  store.file.sync()
  Store { generation, pyramid, file, log } = take store
  manifests.save(folder, Manifest {
    generation,
    blocks_size: file.size(),
    pyramid: pyramid.into_saved(),
    log,
  })

  // A compaction replaced these files, either just now or in a run that was then stopped.
  for name in folder.list_names() {
    if generation_of(name) is some(other) and other < generation { remove_blocks(folder, other) }
  }
}

fn folder_to_edit(path: Path) -> Folder {
  Folder.open_to_edit(path) catch io.Error { reason: :missing, .. } {
    fail NoStore { folder: path.display() }
  }
}

// Whether a store may keep its readings in a file of this name.
pub fn is_file_name(name: Str) -> Bool {
  name == manifests.file_name or generation_of(name) is not none
}

// Returns none for a name that `blocks_name` never gives.
fn generation_of(name: Str) -> Int? {
  generation = try (try name.strip_prefix("blocks.")).to_int()
  if generation >= 1 and name == blocks_name(generation) { generation } else { none }
}

fn blocks_name(generation: Int) -> Text { "blocks.{generation}" }
