// Kills, power cuts, and disks that fail or fill up.
import io
import server/scenarios { check_all_or_nothing, main_host, run_command }
import ../main { Change, output_of, state_commands, with_stale_store, with_store }
import ./store_files { copy_by_links, snapshot_of }

test "whatever fails, a change is made whole or not at all" with scenarios {
  set_time_limit(120s)
  change = each(Change.all)
  with_stale_store(() => check_all_or_nothing(change.on("s"), reads: state_commands))
}

test "whatever fails, a new store is made whole or not at all" with scenarios {
  with_store(() => check_all_or_nothing("init new", reads: ["info new"]))
}

test "whatever stops a change, the next one leaves no spare file of blocks" with scenarios {
  set_time_limit(120s)
  change = each(Change.all)
  with_stale_store(() => {
    if each(false, true) { copy_by_links("s", "backup") }
    _ = simulate(() => run_command(change.on("s")))
    _ = output_of(each("add s more", "log s --no-max-gap"))
    expect io.list_names("s") is ["blocks.1" | "blocks.2", "manifest"]
  })
}

fn set_free_bytes(count: Int) {
  main_host().edit_disk(disk => { disk.free_bytes = count })
}

test "a compaction that fills the disk doesn't stop the live feed" with scenarios {
  with_store(() => {
    _ = output_of("add s", input: List.filled_by(100, n => "{n},0\n").join(""))
    set_free_bytes(2000)
    expect run_command("compact s").stderr.contains("s/blocks.2")
    expect output_of("add s", input: "100,1\n") == "added 1 reading\n"
  })
}

test "wherever the disk fills up, a change that fails leaves the files as they were"
    with scenarios {
  set_time_limit(120s)
  change = each(Change.all)
  with_stale_store(() => {
    if each(false, true) { copy_by_links("s", "backup") }
    before = snapshot_of("s")
    var room = 0
    loop {
      set_free_bytes(room)
      ended = run_command(change.on("s"))
      if ended.exit_code == 0 { break }
      expect ended.stderr.contains("the disk is full") and snapshot_of("s") == before
      room += 40
    }

    expect room > 0
  })
}

test "a long input that ends in a bad line leaves the files as they were" with scenarios {
  with_store(() => {
    if each(false, true) { copy_by_links("s", "backup") }
    before = snapshot_of("s")
    input = List.filled_by(5000, n => "{n + 9},0\n").join("") + "oops"
    expect run_command("add s", input: input).exit_code == 1 and snapshot_of("s") == before
  })
}
