// A store is a folder with a file of blocks, and a manifest that points into it. A change appends
// its blocks, syncs them and then replaces the manifest, so it takes effect whole or not at all.
// Nothing that a manifest points to is overwritten, so readers need no lock.
import bytes { Bytes }
import crc
import io
import ./blocks { BlockFile, Damaged }
import ./pyramids { Pyramid, Shape }

data Manifest { blocks_size: Size, pyramid: Pyramid }
Manifest is Bytes { is_saved = true }

pub data NoStore { folder: Text }

NoStore is Shown {
  fn text(self) -> LogLine { "there's no store in {@folder}, and `tremor init` makes one" }
}

pub type Store { pub pyramid: Pyramid, pub file: BlockFile }

// A store that's already there keeps its readings and its shape.
pub fn create(folder: Path, shape: Shape) {
  io.make_folders(folder)
  _lock = lock(folder)
  manifest = load_manifest(folder) catch NoStore(_) {
    // Blocks without a manifest are what's left of a store, and a new one would overwrite them.
    if io.open_to_write(blocks_path(folder)).size() > 0 { fail Damaged { file: folder.display() } }
    Manifest { blocks_size: 0, pyramid: Pyramid.new(shape) }
  }

  // An old manifest is saved again too, since the run that made it may have died before its sync.
  save_manifest(folder, manifest)
}

// Returns the store as it is now. Later changes don't affect it.
pub fn open(folder: Path) -> Store {
  Manifest { blocks_size, pyramid } = load_manifest(folder)
  Store { pyramid, file: BlockFile.open(blocks_path(folder), blocks_size) }
}

// Every change goes through here, and waits for any other. If `apply` fails, nothing changes.
pub fn change<E>(folder: Path, apply: fn(edit Store) fails E) {
  _lock = lock(folder)
  Manifest { blocks_size, pyramid } = load_manifest(folder)
  var store = Store { pyramid, file: BlockFile.open_to_write(blocks_path(folder), blocks_size) }
  apply(edit store)
  store.file.sync()
  save_manifest(folder, Manifest { blocks_size: store.file.size, pyramid: store.pyramid })
}

fn lock(folder: Path) -> io.Lock {
  io.lock("{folder}/") catch io.Error { reason: :missing, .. } {
    fail NoStore { folder: folder.display() }
  }
}

fn blocks_path(folder: Path) -> Path { "{folder}/blocks" }
fn manifest_path(folder: Path) -> Path { "{folder}/manifest" }

// The file is a checksum, followed by the Manifest.
fn load_manifest(folder: Path) -> Manifest {
  saved = io.read(manifest_path(folder)) catch io.Error { reason: :missing, .. } {
    fail NoStore { folder: folder.display() }
  }

  damaged = Damaged { file: manifest_path(folder).display() }
  checksum = saved.le32(0) else fail damaged
  if crc.crc32(0, saved[4..]) != checksum { fail damaged }
  bytes.try_decode<Manifest>(saved[4..]) else fail damaged
}

fn save_manifest(folder: Path, manifest: Manifest) {
  encoded = bytes.encode(manifest)
  io.save(manifest_path(folder), concat([crc.crc32(0, encoded).le_bytes(), encoded]))
}
