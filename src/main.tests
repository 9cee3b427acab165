// These tests run the real main on a simulated machine.
import server/scenarios {
  CommandResult, check_all_or_nothing, check_concurrent, read_file_bytes, remove_file, run_command,
  write_file,
}

// Runs a test on a machine whose store `s` has the readings in `quiet`, in tiny blocks.
fn with_store(scene: fn()) {
  files = [
    ("quiet", "time,value\n0,0\n1,1\n2,0\n3,9\n4,0\n5,-1\n6,0\n7,1\n8,0\n"),
    ("more", "9,1\n10,0\n11,-3\n12,0\n"),
    ("late", "5.5,-9\n3,2\n"),
  ]

  scenarios.run(
    main,
    autostart: false,
    files: files.map(((name, text)) => (name, text.bytes)),
    () => {
      expect output_of("init s --block-size 2 --fanout 2") == ""
      expect output_of("add s quiet") == "added 9 readings\n"
      scene()
    },
  )
}

fn output_of(command: Str, input: Str = "") -> Text {
  ended = run_command(command, input: input)
  expect ended.exit_code == 0 and ended.stderr == ""
  ended.stdout
}

fn failure(message: Str) -> CommandResult {
  CommandResult { exit_code: 1, stderr: "tremor: {message}\n" }
}

test "readings are kept from one run to the next" with scenarios {
  with_store(() => {
    expect output_of("add s", input: "2.5,7") == "added 1 reading\n"
    expect output_of("info s") == """
      first: 1970-01-01T00:00:00Z
      last: 1970-01-01T00:00:08Z
      readings in blocks: 8
      recent readings: 1
      late readings: 1
      levels: 3

      """
  })
}

test "neither a bad line nor a second init changes the store" with scenarios {
  with_store(() => {
    before = output_of("info s")
    expect run_command("add s", input: "20,1\n\n21\n")
      == failure("nothing was added: line 3: expected TIME,VALUE")
    expect output_of("init s") == ""
    expect output_of("info s") == before
  })
}

test "a missing store or input is reported" with scenarios {
  with_store(() => {
    no_store = failure("there's no store in typo, and `tremor init` makes one")
    expect run_command("info typo") == no_store and run_command("add typo more") == no_store
    expect run_command("add s x") == failure("\"x\": no such file or folder")
  })
}

test "a damaged manifest is reported, and isn't replaced" with scenarios {
  with_store(() => {
    var manifest = read_file_bytes("s/manifest") else panic("the store has a manifest")
    manifest[manifest.size - 1] ^= 1
    write_file("s/manifest", manifest)
    for command in ["info s", "add s more", "init s"] {
      expect run_command(command) == failure(`"s/manifest" is damaged`)
    }

    remove_file("s/manifest")
    expect run_command("init s") == failure(`"s" is damaged`)
  })
}

const state_commands: List<Text> = ["info s"]

table Change | arguments: Str {
  init       | "init s"
  add_more   | "add s more"
  add_late   | "add s late"
}

test "whatever fails, a change is made whole or not at all" with scenarios {
  change = each(Change.all)
  with_store(() => check_all_or_nothing(change.arguments, reads: state_commands))
}

test "whatever fails, a new store is made whole or not at all" with scenarios {
  with_store(() => check_all_or_nothing("init new", reads: ["info new"]))
}

test "two changes at once act as if one ran after the other" with scenarios {
  (first, second) = (each(Change.all), each(Change.all))
  with_store(() => check_concurrent(first.arguments, second.arguments, reads: state_commands))
}
