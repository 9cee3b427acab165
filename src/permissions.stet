// Who may use the files that a change makes.
import file_details
import io { Folder }

const owner_rights = 0o600
const group_write = 0o020
const others_write = 0o002
const sticky = 0o1000

// Makes an empty file that's to replace another, with that one's owner, group and permissions as
// far as this user can keep them. If the old one was read-only or someone else's, whoever may
// replace the new one may also write it. Otherwise each of them would have to copy it in turn.
pub fn create_successor(folder: Folder, name: Str, old_name: Str) -> io.File {
  file = folder.create_new(name, replacing: old_name)
  replaced = file_details.metadata_in(folder, old_name) else return file
  made = file_details.metadata_of(file)
  if made.user == replaced.user and made.mode & owner_rights == owner_rights { return file }

  parent = file_details.metadata_of(folder)
  mode = writable_mode(made.mode, parent.mode, has_same_group: made.group == parent.group)
  if mode != made.mode { file_details.set_metadata(file, mode: mode) }
  file
}

// Lets a file's owner write it, and those of its readers who may replace it.
fn writable_mode(mode: Int, folder_mode: Int, has_same_group: Bool) -> Int {
  if folder_mode & sticky != 0 { return mode | owner_rights }

  // The bit that lets someone read is just above the one that lets them write.
  readers = (mode >> 1) & (others_write | if has_same_group { group_write } else { 0 })
  mode | owner_rights | (readers & folder_mode)
}
