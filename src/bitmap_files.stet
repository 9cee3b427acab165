// Saves a chart's bitmap, but never over a store's files.
import error
import file_changes
import file_details
import io
import ./bitmaps { Bitmap }
import ./stores

// Filling fresh memory with a whole bitmap's text takes longer than a few more writes do.
const bitmap_write_size = 31 << 10

// Fails if saving at `path` could harm the store that's being charted, or another.
pub fn check_path(path: Path, store: Path) {
  target = file_details.resolve_link(path)
  if io.is_within(target, store) {
    fail error.other("the bitmap can't be saved inside the store")
  }

  // The limits hide the rest of its folder, so another store's file has to be told by its name.
  if target.name() is some(name) and stores.is_file_name("{name}") and has_other_contents(path) {
    fail error.other("the bitmap can't replace a store's file")
  }
}

// Whether there's a file that isn't an earlier bitmap.
fn has_other_contents(path: Path) -> Bool {
  file = io.open(path) catch io.Error { reason: :missing, .. } { return false }
  file.read_exact(0, 3) != "P1\n".bytes
}

pub fn save(path: Path, bitmap: Bitmap) {
  file_changes.save_by_writer(path, (edit writer) => {
    var flushed = 0
    bitmap.write_pbm(row => {
      writer.add(row)
      if writer.position() - flushed >= bitmap_write_size {
        writer.flush()
        flushed = writer.position()
      }
    })
  }) catch io.Error { reason: :invalid, .. } {
    // Only this can write to a device.
    io.save(path, bitmap.to_pbm())
  }
}
