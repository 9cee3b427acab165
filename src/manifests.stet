// A store's manifest, which has all of it but the blocks, and says where they are. Its file is a
// checksum, followed by the Manifest.
import bytes { Bytes }
import crc
import io { Folder }
import ./damage { Damaged }
import ./permissions
import ./pyramids { SavedPyramid }
import ./station_logs { StationLog }

pub const file_name = "manifest"
const draft_name = ".manifest.draft"

// `generation` is the number in the name of the file of blocks.
pub data Manifest {
  generation: Size,
  blocks_size: Size,
  pyramid: SavedPyramid,
  log: StationLog = StationLog {},
}

Manifest is Bytes { is_saved = true }

pub data NoStore { folder: Text }

NoStore is Shown {
  fn text(self) -> LogLine { "there's no store in {@folder}, and `tremor init` makes one" }
}

pub fn exists(folder: Folder) -> Bool { folder.stat(file_name) is not none }

pub fn load(folder: Folder) -> Manifest {
  saved = folder.read(file_name) catch io.Error { reason: :missing, .. } {
    fail NoStore { folder: folder.name }
  }

  damaged = Damaged { file: folder.name_of(file_name) }
  checksum = saved.le32(0) else fail damaged
  if crc.crc32(0, saved[4..]) != checksum { fail damaged }
  bytes.try_decode<Manifest>(saved[4..]) else fail damaged
}

// `Folder.save` would refuse to replace a manifest that's read-only.
pub fn save(folder: Folder, manifest: Manifest) {
  var saved = List.filled(4, u8(0))
  bytes.encode_to(manifest, edit saved)
  saved.store_le32(0, crc.crc32(0, saved[4..]))
  if folder.exists(draft_name) { folder.remove(draft_name) }
  {
    draft = permissions.create_successor(folder, draft_name, file_name)
    draft.add(saved)
    draft.close()

    // This syncs the draft first, and the folder afterward.
    folder.rename(draft_name, file_name)
  } catch e {
    folder.remove(draft_name) catch _ {}
    fail e
  }
}
