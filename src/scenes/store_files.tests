// Helpers that copy a store's files, and look at them.
import file_details
import io
import ../main { output_of, readings_in }

// Does what `cp -al` does.
pub fn copy_by_links(from: Str, to: Str) {
  io.make_folders("./{to}")
  for name in io.list_names("./{from}") {
    file_details.make_hard_link("./{from}/{name}", "./{to}/{name}")
  }

  io.sync("./{to}")
}

// Makes a copy that shares no file.
pub fn copy_store(from: Str, to: Str) {
  io.make_folders("./{to}")
  for name in io.list_names("./{from}") { io.copy_file("./{from}/{name}", "./{to}/{name}") }
}

// Removes a store if it's there, even if it's read-only.
pub fn remove_store(store: Str) {
  if io.exists("./{store}") { file_details.chmod("./{store}", 0o755) }
  io.remove_tree("./{store}")
}

// A store's twin gets the same commands, but shares no file.
pub fn make_twin(from: Str, store: Str) { copy_store(from, "twin-{store}") }

pub fn contents_of(store: Str) -> Text {
  output_of("log {store}") + readings_in(store, "--raw --verify")
}

pub fn is_like_twin(store: Str) -> Bool { contents_of(store) == contents_of("twin-{store}") }

pub fn mode_of(path: Path) -> Int {
  file_details.metadata(path, follow: false)?.mode else panic("the file is there")
}

// The name, the mode and the contents of each of a store's files.
pub type Snapshot = List<(Text, Int, List<u8>)>

pub fn snapshot_of(store: Str) -> Snapshot {
  io.list_names("./{store}")
    .map(name => (name, mode_of("./{store}/{name}"), io.read("./{store}/{name}")))
}

// The owner, the group and the mode of a file in `s`.
pub fn access_to(name: Str) -> (Int, Int, Int) {
  details = file_details.metadata("s/{name}", follow: false) else panic("the file is there")
  (details.user, details.group, details.mode)
}
