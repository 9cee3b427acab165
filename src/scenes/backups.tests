// Copies that are made with hard links, and those that are then made read-only.
import file_details
import io
import tasks
import server/scenarios { check_all_or_nothing, run_command, start_command }
import ../main {
  Change, failure, interrupt_everywhere, on_machine, output_of, reads_of, state_commands, success,
  with_stale_store, with_store,
}
import ./store_files {
  Snapshot, access_to, contents_of, copy_by_links, copy_store, is_like_twin, make_twin, mode_of,
  remove_store, snapshot_of,
}

test "changing a linked backup leaves the original's newer readings" with scenarios {
  on_machine(() => {
    _ = output_of("init post")
    _ = output_of("add post", input: List.filled_by(1000, n => "{n},1\n").join(""))
    copy_by_links("post", "backup")
    _ = output_of("add post", input: List.filled_by(1000, n => "{1000 + n},2\n").join(""))
    _ = output_of("refresh backup")
    expect output_of("chart post --width 1 --verify") == """
      stroke,column,row,time,value
      1,0,299,1970-01-01T00:00:00Z,1
      1,0,0,1970-01-01T00:16:40Z,2
      1,0,0,1970-01-01T00:33:19Z,2

      """
  })
}

test "only the first change after a copy moves the blocks, and they keep their permissions"
    with scenarios {
  with_store(() => {
    file_details.chown("s/blocks.1", none, 50)
    file_details.chmod("s/blocks.1", 0o660)
    copy_by_links("s", "backup")
    for command in ["add s more", "add s late", "add backup more"] { _ = output_of(command) }
    expect io.list_names("s") == ["blocks.2", "manifest"]
    expect io.list_names("backup") == ["blocks.1", "manifest"]
    expect access_to("blocks.2") == (0, 50, 0o660)
  })
}

test "changing a linked store's log copies no blocks, and leaves the other's log" with scenarios {
  with_store(() => {
    _ = output_of("log s --max-gap 1s")
    copy_by_links("s", "backup")
    _ = output_of("log s --max-gap 2s")
    expect io.is_same_file("s/blocks.1", "backup/blocks.1")
    expect output_of("log s") == "--max-gap 2s\n" and output_of("log backup") == "--max-gap 1s\n"
  })
}

// Makes `s`, and a linked `backup` that's older than its last blocks. That's how they are after a
// copy that's made during an add. Both have a late reading, and a twin.
fn make_linked_stores() {
  for name in ["s", "backup", "twin-s", "twin-backup"] { remove_store(name) }
  for command in ["init s --block-size 2 --fanout 2", "add s quiet", "add s late"] {
    _ = output_of(command)
  }

  make_twin("s", "backup")
  io.make_folders("backup")
  file_details.make_hard_link("s/manifest", "backup/manifest")
  _ = output_of("add s", input: "20,5\n21,6\n22,7\n")
  file_details.make_hard_link("s/blocks.1", "backup/blocks.1")
  make_twin("s", "s")
}

fn with_linked_stores(scene: fn()) {
  with_store(() => {
    make_linked_stores()
    scene()
  })
}

test "whatever fails in the first change after a copy, neither store loses anything"
    with scenarios {
  set_time_limit(120s)
  command = each(Change.all).on(each("s", "backup"))
  with_linked_stores(() => check_all_or_nothing(command, reads: reads_of(["s", "backup"])))
}

// `commands_for` gives some commands for two linked stores, which it gets in each order. The first
// is interrupted by the others, and the twins get the same commands one after another.
fn check_overlap(commands_for: fn(Str, Str) -> List<Text>) {
  (one, other) = each(("s", "backup"), ("backup", "s"))
  make_linked_stores()
  on_twins = commands_for("twin-{one}", "twin-{other}").map(command => output_of(command))
  expected = (contents_of("twin-s"), contents_of("twin-backup"))

  commands = commands_for(one, other)
  interrupt_everywhere(
    make_linked_stores,
    commands[0],
    () => commands[1..].map(command => output_of(command)),
    (ended, outputs) => {
      expect ended == success(on_twins[0]) and outputs == on_twins[1..]
      expect (contents_of("s"), contents_of("backup")) == expected
    },
  )
}

test "linked stores can be changed at the same time" with scenarios {
  set_time_limit(120s)
  change = each(Change.all)
  on_machine(() => {
    check_overlap((one, other) => [change.on(one), "refresh {other}", "add {other} more"])
  })
}

test "a chart keeps its blocks, though its store moves on and the other is then changed"
    with scenarios {
  set_time_limit(120s)
  change = each(Change.add_more, Change.compact)

  // The chart reads every block, and looks the same whether it starts before the change or after.
  options = "--verify --to 30 --exclude 9 13"
  on_machine(() => {
    check_overlap((one, other) => ["chart {one} {options}", change.on(one), "refresh {other}"])
  })
}

fn copy_with_twin(from: Str, to: Str) {
  copy_by_links(from, to)
  make_twin("twin-{from}", to)
}

test "an add whose store is removed doesn't write over a linked copy's readings" with scenarios {
  with_store(() => {
    make_twin("s", "s")
    feed = start_command("add s")
    feed.type_text("20,7\n21,8\n")
    _ = tasks.sleep(1s)
    copy_with_twin("s", "backup")
    io.remove_tree("s")
    expect output_of("add backup more") == output_of("add twin-backup more")
    feed.close_input()

    expect feed.wait_for_exit(1s) == 1 and is_like_twin("backup")
  })
}

// A store's files, and then its folder.
fn paths_in(store: Str) -> List<Path> {
  var paths = List<Path>()
  for name in io.list_names("./{store}") { paths.push("./{store}/{name}") }
  paths.push("./{store}")
  paths
}

// Does what `chmod -R a-w` does.
fn make_read_only(store: Str) {
  for path in paths_in(store) { file_details.chmod(path, mode_of(path) & ~0o222) }
}

test "a read-only backup doesn't stop the feed, even once it's deleted" with scenarios {
  on_machine(() => {
    _ = output_of("init post")
    _ = output_of("add post", input: List.filled_by(1000, n => "{n},1\n").join(""))
    copy_by_links("post", "backup")
    make_read_only("backup")
    if each(false, true) { remove_store("backup") }
    _ = output_of(each("info post", "log post --max-gap 1s", "refresh post", "compact post"))
    expect output_of("add post", input: "1000,2\n") == "added 1 reading\n"
  })
}

test "a store with readable files can be changed, at the cost of one compaction" with scenarios {
  set_time_limit(120s)
  change = each(Change.all)
  with_stale_store(() => {
    make_twin("s", "s")
    if each(false, true) { copy_by_links("s", "backup") }
    for name in ["manifest", "blocks.1"] { file_details.chmod("s/{name}", each(0o400, 0o644)) }
    for next in [change, Change.log, Change.add_more, Change.add_late, Change.refresh] {
      expect output_of(next.on("s")) == output_of(next.on("twin-s"))
    }

    expect is_like_twin("s") and io.list_names("s") is ["blocks.1" | "blocks.2", "manifest"]
  })
}

test "after a read-only backup, the group that shares a store can write its files again"
    with scenarios {
  with_store(() => {
    for path in paths_in("s") {
      file_details.chown(path, none, 50)
      file_details.chmod(path, mode_of(path) & 0o770 | 0o020)
    }

    copy_by_links("s", "backup")
    make_read_only("backup")
    _ = output_of("add s more")
    for name in ["manifest", "blocks.2"] { expect access_to(name) == (0, 50, 0o660) }
  })
}

test "whatever fails in the first change after a read-only backup, neither store loses anything"
    with scenarios {
  set_time_limit(120s)
  change = each(Change.add_more, Change.log)
  with_linked_stores(() => {
    make_read_only("backup")
    check_all_or_nothing(change.on("s"), reads: state_commands + ["chart backup --verify"])
  })
}

test "wherever in a change its backup is made and protected, the change succeeds" with scenarios {
  set_time_limit(120s)
  change = each(Change.all)
  with_store(
    () => interrupt_everywhere(
      () => {
        for name in ["post", "backup"] { remove_store(name) }
        copy_store("s", "post")
      },
      change.on("post"),
      () => {
        copy_by_links("post", "backup")
        make_read_only("backup")
      },
      (ended, _) => {
        expect ended == success(ended.stdout)
        expect output_of("add post more") == "added 4 readings\n"
      },
    )
  )
}

fn is_denied(command: Str) -> Bool {
  ended = run_command(command)
  ended.exit_code == 1 and ended.stdout == "" and ended.stderr.contains("access is denied")
}

// Each step picks one of the stores that there are so far.
type Pick = Int where 0 <= it < 4
type Action = link | make_read_only | change(Change) | feed(i8) | refused_feed
type Steps = List<(Pick, Action)> where it.size <= 12

test "after any commands on any linked copies, each store holds just what its twin does" (
  steps: Steps,
) with scenarios {
  set_time_limit(120s)
  with_stale_store(() => {
    make_twin("s", "s")
    copy_with_twin("s", "backup")
    var names: List<Text> = ["s", "backup"], read_only = Map<Text, Snapshot>()
    for at, (pick, action) in steps {
      store = names[pick % names.size]
      lines = List.filled_by(3, n => "{20 + 3 * at + n},VALUE\n").join("")
      match action {
        :link => {
          copy_with_twin(store, "copy{at}")
          names.push("copy{at}")
        }
        :make_read_only => {
          make_read_only(store)
          read_only[store] = snapshot_of(store)
        }
        :change(change) if read_only.has(store) => expect is_denied(change.on(store))
        :feed(_) | :refused_feed if read_only.has(store) => expect is_denied("add {store} more")
        :change(change) =>
          expect output_of(change.on(store)) == output_of(change.on("twin-{store}"))
        :feed(value) => {
          input = lines.replace("VALUE", "{value}")
          expect output_of("add {store}", input) == output_of("add twin-{store}", input)
        }
        :refused_feed => expect run_command(
          "add {store}",
          input: lines.replace("VALUE", "0") + "oops\n",
        ) == failure("nothing was added: line 4: expected TIME,VALUE")
      }
    }

    for store in names { expect is_like_twin(store) }
    for store, before in read_only { expect snapshot_of(store) == before }
  })
}
