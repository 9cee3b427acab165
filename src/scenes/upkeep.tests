// Refreshing and compacting, and which files a change may remove.
import file_details
import io
import server/scenarios { read_file, read_file_bytes, run_command, write_file }
import ../main { Change, on_machine, output_of, points_of, with_stale_store, with_store }
import ./store_files { access_to, snapshot_of }

test "refreshing and compacting keep the chart, and compacting frees space" with scenarios {
  with_stale_store(() => {
    before = points_of("")
    expect output_of("refresh s") == "" and points_of("") == before
    expect output_of("info s").contains("late readings: 0")
    refreshed = read_file_bytes("s/blocks.1") else panic("the store has its first file")

    expect output_of("compact s") == "" and points_of("") == before
    expect read_file_bytes("s/blocks.1") is none
    expect read_file_bytes("s/blocks.2") is some(compacted) and compacted.size < refreshed.size
  })
}

test "a compaction keeps a late spike late, and repeats aren't counted" with scenarios {
  on_machine(() => {
    expect output_of("init post --block-size 2 --fanout 2") == ""
    input = "0,0\n1,4\n2,-2\n1970-01-01T01:00:03+01:00,40\n4,1\n5,-1\n6,3\n7,2\n8,0\n"
    expect output_of("add post", input) == "added 9 readings\n"
    expect output_of("add post", "0,0\n1,4\n5,7\n2.5,-30\n5,-1\n") == "added 5 readings\n"
    expect output_of("compact post") == ""
    expect output_of("info post") == """
      first: 1970-01-01T00:00:00Z
      last: 1970-01-01T00:00:08Z
      readings in blocks: 8
      recent readings: 1
      late readings: 1
      levels: 3

      """

    ended = run_command("chart post --to 10 --width 2 --height 5 --axis -4 4 --explain")
    expect ended.exit_code == 0 and ended.stderr.contains("stale")
    expect ended.stdout == """
      stroke,column,row,time,value
      1,0,2,1970-01-01T00:00:00Z,0
      1,0,4,1970-01-01T00:00:02.5Z,-30
      1,0,0,1970-01-01T00:00:03Z,40
      1,0,2,1970-01-01T00:00:04Z,1
      1,1,3,1970-01-01T00:00:05Z,-1
      1,1,1,1970-01-01T00:00:06Z,3
      1,1,2,1970-01-01T00:00:08Z,0

      """
  })
}

test "a compaction leaves the blocks to the group that adds to them" with scenarios {
  with_store(() => {
    file_details.chown("s/blocks.1", none, 50)
    file_details.chmod("s/blocks.1", 0o660)
    _ = output_of("compact s")
    expect access_to("blocks.2") == (0, 50, 0o660)
  })
}

test "no change removes a file that the program can't have made" with scenarios {
  change = each(Change.all)
  with_store(() => {
    names: List<Text> = ["blocks.0", "blocks.01", "blocks.-1", "blocks.20270108", "blocks.1.bak"]
    for name in names { write_file("s/{name}", "a user's") }
    _ = output_of(change.on("s"))
    for name in names { expect read_file("s/{name}") == "a user's" }
  })
}

test "no change removes the only blocks left, if an older manifest is put back" with scenarios {
  change = each(Change.all)
  with_store(() => {
    older = io.read("s/manifest")
    _ = output_of("compact s")
    write_file("s/manifest", older)
    before = snapshot_of("s")
    expect run_command(change.on("s")).exit_code == 1 and snapshot_of("s") == before
  })
}
