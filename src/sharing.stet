// Tells whether a store's file of blocks is shared with another store.
//
// A copy that's made with hard links shares that file with the original, and each has its own idea
// of where the blocks end. So a shared file is left alone: a change starts by copying its store's
// blocks to a new one, as a compaction does. The two share the file's permissions as well, so one
// that's read-only is left alone in the same way.
//
// Counting links isn't enough, since a command that's still running can outlast its store's link.
// The system knows if one is writing the file, and one that's reading it leaves a mark. That's a
// lock on the file, but unlike those on the folder in turns.stet, nothing ever waits for it.
import file_details
import io

// Whether another store may be using a file, of which this one has committed `size` bytes.
pub fn is_shared(folder: io.Folder, name: Str, size: Size) -> Bool {
  file = folder.open(name)
  details = file_details.metadata_of(file)
  details.links > 1
    or folder.is_open_for_writing(name) == true
    or (details.size > size and is_marked_in_use(file))
}

// Marks a file that has another link, until it's closed. If the lock is busy, no mark is needed:
// whoever is testing for one had the only link, and so has committed all that any reader can need.
pub fn mark_in_use(file: io.File) {
  if file_details.metadata_of(file).links > 1 {
    file.lock(wait: 0s, shared: true) catch io.Error { reason: :busy | :unsupported, .. } {}
  }
}

fn is_marked_in_use(take file: io.File) -> Bool {
  file.lock(wait: 0s) catch io.Error { reason: :busy, .. } { return true }
  false
}
