// A store is a folder with a file of blocks, and a manifest that points into it. A change appends
// its blocks, syncs them and then replaces the manifest, so it takes effect whole or not at all.
// Nothing that a manifest points to is overwritten, so readers need no lock.
import bytes { Bytes }
import crc
import io
import ./blocks { BlockFile, Damaged }
import ./pyramids { Pyramid, SavedPyramid, Shape }

// `generation` is the number in the name of the file of blocks.
data Manifest { generation: Size, blocks_size: Size, pyramid: SavedPyramid }
Manifest is Bytes { is_saved = true }

pub data NoStore { folder: Text }

NoStore is Shown {
  fn text(self) -> LogLine { "there's no store in {@folder}, and `tremor init` makes one" }
}

pub type Store { generation: Size, pub pyramid: Pyramid, pub file: BlockFile }

// A store that's already there keeps its readings and its shape.
pub fn create(folder: Path, shape: Shape) {
  io.make_folders(folder)
  _lock = lock(folder)
  manifest = load_manifest(folder) catch NoStore(_) {
    // Blocks without a manifest are what's left of a store, and a new one would overwrite them.
    if io.list(folder).any(entry => generation_of(entry.name) is not none and entry.stat.size > 0) {
      fail Damaged { file: folder.display() }
    }

    Manifest { generation: 1, blocks_size: 0, pyramid: Pyramid.new(shape).into_saved() }
  }

  // An old store is committed again too, since the run that made it may have died before its sync.
  commit(folder, open_to_write(folder, manifest))
}

// Returns the store as it is now. Later changes don't affect it.
pub fn open(folder: Path) -> Store {
  Manifest { generation, blocks_size, pyramid } = load_manifest(folder)
  file = BlockFile.open(blocks_path(folder, generation), blocks_size) catch io.Error(e) {
    was_compacted = e.reason is :missing and load_manifest(folder).generation != generation
    if was_compacted { return open(folder) }
    fail e
  }

  Store { generation, pyramid: restore(folder, pyramid), file }
}

// Waits for any other change. If `apply` fails, nothing changes.
pub fn change<E>(folder: Path, apply: fn(edit Store) fails E) {
  claim before load_manifest(_) { lock returned _ }

  _lock = lock(folder)
  var store = open_to_write(folder, load_manifest(folder))
  apply(edit store)
  commit(folder, store)
}

// Frees the space of the blocks that refreshes have replaced, by moving the rest to a new file.
pub fn compact(folder: Path) {
  // The old file isn't removed until the new one is committed.
  claim before io.remove(_, _) { commit returned _ }

  _lock = lock(folder)
  source = open(folder)
  generation = source.generation + 1
  file = BlockFile.open_to_write(blocks_path(folder, generation), 0)
  var target = Store { generation, pyramid: source.pyramid, file }
  target.pyramid.move_blocks(source.file, edit target.file)
  commit(folder, target)

  for name in io.list_names(folder) {
    if generation_of(name) is some(other) and other < generation { io.remove("{folder}/{name}") }
  }
}

fn open_to_write(folder: Path, take manifest: Manifest) -> Store {
  Manifest { generation, blocks_size, pyramid: saved } = take manifest
  pyramid = restore(folder, saved)
  file = BlockFile.open_to_write(blocks_path(folder, generation), blocks_size)
  Store { generation, pyramid, file }
}

fn restore(folder: Path, take saved: SavedPyramid) -> Pyramid {
  Pyramid.restore(saved) else fail Damaged { file: manifest_path(folder).display() }
}

// Every change is saved here.
fn commit(folder: Path, take store: Store) {
  // The manifest isn't replaced until the blocks have been synced.
  claim before io.save(_, _, _) { io.File.sync returned _ }

  store.file.sync()
  Store { generation, pyramid, file } = take store
  save_manifest(folder, Manifest {
    generation,
    blocks_size: file.size(),
    pyramid: pyramid.into_saved(),
  })
}

fn lock(folder: Path) -> io.Lock {
  io.lock("{folder}/") catch io.Error { reason: :missing, .. } {
    fail NoStore { folder: folder.display() }
  }
}

fn generation_of(name: Str) -> Int? { (try name.strip_prefix("blocks.")).to_int() }
fn blocks_path(folder: Path, generation: Int) -> Path { "{folder}/blocks.{generation}" }
fn manifest_path(folder: Path) -> Path { "{folder}/manifest" }

// The file is a checksum, followed by the Manifest.
fn load_manifest(folder: Path) -> Manifest {
  saved = io.read(manifest_path(folder)) catch io.Error { reason: :missing, .. } {
    fail NoStore { folder: folder.display() }
  }

  damaged = Damaged { file: manifest_path(folder).display() }
  checksum = saved.le32(0) else fail damaged
  if crc.crc32(0, saved[4..]) != checksum { fail damaged }
  bytes.try_decode<Manifest>(saved[4..]) else fail damaged
}

fn save_manifest(folder: Path, manifest: Manifest) {
  var saved = List.filled(4, u8(0))
  bytes.encode_to(manifest, edit saved)
  saved.store_le32(0, crc.crc32(0, saved[4..]))
  io.save(manifest_path(folder), saved)
}
