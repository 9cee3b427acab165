// These tests run the real main on a simulated machine.
import file_details
import sim
import tasks
import server/scenarios {
  CommandResult, HostProcess, check_all_or_nothing, check_concurrent, main_host, read_file,
  read_file_bytes, remove_file, run_command, start_command, write_file,
}
import ./blocks { Block, BlockFile }
import ./model { Arrival, Batch, Model }
import ./samples { reading_at }
import ./series { Reading }

// Runs a test on a machine that has the program, three inputs, and no store.
fn on_machine(scene: fn()) {
  files = [
    ("quiet", "time,value\n0,0\n1,1\n2,0\n3,9\n4,0\n5,-1\n6,0\n7,1\n8,0\n"),
    ("more", "9,1\n10,0\n11,-3\n12,0\n"),
    ("late", "5.5,-9\n3,2\n"),
  ]

  scenarios.run(
    main,
    autostart: false,
    files: files.map(((name, text)) => (name, text.bytes)),
    scene,
  )
}

// Runs a test with a store `s` that has the readings in `quiet`, in tiny blocks.
fn with_store(scene: fn()) {
  on_machine(() => {
    expect output_of("init s --block-size 2 --fanout 2") == ""
    expect output_of("add s quiet") == "added 9 readings\n"
    scene()
  })
}

fn output_of(command: Str, input: Str = "") -> Text {
  ended = run_command(command, input: input)
  expect ended == success(ended.stdout)
  ended.stdout
}

fn success(stdout: Str) -> CommandResult { CommandResult { exit_code: 0, stdout } }

fn failure(message: Str) -> CommandResult {
  CommandResult { exit_code: 1, stderr: "tremor: {message}\n" }
}

test "readings are kept from one run to the next" with scenarios {
  with_store(() => {
    expect output_of("add s", input: "2.5,7\n") == "added 1 reading\n"
    expect output_of("info s") == """
      first: 1970-01-01T00:00:00Z
      last: 1970-01-01T00:00:08Z
      readings in blocks: 8
      recent readings: 1
      late readings: 1
      levels: 3

      """
  })
}

test "neither a bad line nor a second init changes the store" with scenarios {
  with_store(() => {
    before = output_of("info s")
    expect run_command("add s", input: "20,1\n\n21\n")
      == failure("nothing was added: line 3: expected TIME,VALUE")
    expect output_of("init s") == ""
    expect output_of("info s") == before
  })
}

test "a long input may have a byte-order mark, CR LF and a long line" with scenarios {
  with_store(() => {
    lines = "\u{feff}time,value\r\n{"20,1\r\n".repeat(5000)}{" ".repeat(70_000)}21,2\n"
    expect output_of("add s", input: "{lines}22,3\n") == "added 5,002 readings\n"
    expect run_command("add s", input: "{lines}22\n")
      == failure("nothing was added: line 5003: expected TIME,VALUE")
    expect lacks_newline(run_command("add s", input: "{lines}22,4"), 5003)
    expect points_of("--from 20 --width 1 --height 1") == ["1,0,0,20,1", "1,0,0,22,3"]
  })
}

fn lacks_newline(ended: CommandResult, line_number: Int) -> Bool {
  ended.exit_code == 1
    and ended.stdout == ""
    and ended.stderr.starts_with("tremor: nothing was added: line {line_number}: ")
    and ended.stderr.contains("newline")
}

test "a last line with no newline refuses the input, unless it would be skipped" with scenarios {
  on_machine(() => {
    expect output_of("init post") == ""
    expect lacks_newline(run_command("add post", input: "1,12340\n2,12342\n3,12"), 3)
    expect output_of("chart post") == heading

    expect output_of("add post", input: "time,value\r\n1,12340\r\n2,12342\r\n3,12345\r\n  ")
      == "added 3 readings\n"
    write_file("fix.csv", "2,7\r\n4,12344\r")
    expect lacks_newline(run_command("add post fix.csv"), 2)
    expect lacks_newline(run_command("add post", input: "2,7\n2027-01-08T04:3"), 2)
    expect run_command("add post", input: "2\n3,12")
      == failure("nothing was added: line 1: expected TIME,VALUE")
    for input in ["time,value", ""] { expect output_of("add post", input) == "added 0 readings\n" }

    expect output_of("chart post --width 1 --height 6")
      == "{heading}1,0,5,1970-01-01T00:00:01Z,12340\n1,0,0,1970-01-01T00:00:03Z,12345\n"
  })
}

// One line of a feed, in any of the ways that it can be written.
data FeedLine { value: i32, is_rfc_3339: Bool, has_cr: Bool }
type Feed = List<FeedLine> where it.size <= 3

fn text_of(feed: Feed) -> Text {
  var text = "\u{feff}time,value\n"
  for at, line in feed {
    time = if line.is_rfc_3339 { "1970-01-01T00:00:{10 + at}Z" } else { "{10 + at}" }
    text.add("{time},{line.value}{if line.has_cr { "\r" } else { "" }}\n")
  }

  text
}

test "wherever an input is cut, add stores just its whole lines, or else nothing" (
  feed: Feed,
  is_file: Bool,
) with scenarios {
  set_time_limit(120s)
  whole = text_of(feed)
  readings = List.filled_by(feed.size, at => reading_at(10 + at, feed[at].value))
  on_machine(() => {
    _ = output_of("init s")
    var stored = 0
    for size in 0..=whole.size {
      input = whole.bytes[..size]
      write_file("in", input)
      ended = if is_file { run_command("add s in") } else { run_command("add s", input: input) }
      newlines = input.count(byte => byte == '\n')
      if ended.exit_code == 0 and newlines > 0 { stored = newlines - 1 }

      expect readings_in("s", "--verify") == as_lines(readings[..stored])

      is_whole = input.ends_with("\n")
        or ["", "\u{feff}", "\u{feff}time,value"].any(skipped => input == skipped.bytes)
      expect if is_whole { ended.exit_code == 0 } else { lacks_newline(ended, newlines + 1) }
    }
  })
}

test "a missing store or input is reported" with scenarios {
  with_store(() => {
    no_store = failure("there's no store in typo, and `tremor init` makes one")
    expect run_command("info typo") == no_store and run_command("add typo more") == no_store
    expect run_command("log typo") == no_store and run_command("log typo --no-max-gap") == no_store
    expect run_command("add s x") == failure("\"x\": no such file or folder")
  })
}

test "a damaged manifest is reported, and isn't replaced" with scenarios {
  with_store(() => {
    var manifest = read_file_bytes("s/manifest") else panic("the store has a manifest")
    manifest[manifest.size - 1] ^= 1
    write_file("s/manifest", manifest)
    for command in ["info s", "add s more", "init s", "log s", "log s --no-max-gap"] {
      expect run_command(command) == failure(`"s/manifest" is damaged`)
    }

    write_file("s/manifest", "")
    expect run_command("info s") == failure(`"s/manifest" is damaged`)

    remove_file("s/manifest")
    expect run_command("init s") == failure(`"s" is damaged`)
  })
}

const heading = "stroke,column,row,time,value\n"

// The lines that a chart prints after its heading.
fn chart_lines(store: Str, options: Str) -> List<Text> {
  printed = output_of("chart {store} {options}")
  expect printed.starts_with(heading)
  printed[heading.size..].lines().map(line => "{line}")
}

// The points of a verified chart of `s`, with each time cut down to its seconds.
fn points_of(options: Str) -> List<Text> {
  chart_lines("s", "--verify {options}")
    .map(line => line.replace("1970-01-01T00:00:", "").replace("Z", ""))
}

// Each reading that a chart shows, in the form that `as_lines` gives. With no gap allowed, each
// one is a point.
fn readings_in(store: Str, options: Str) -> Text {
  chart_lines(store, "--max-gap 0s --width 1 --height 1 {options}")
    .map(point => "{point.split(',').list()[3..].join(",")}\n")
    .join("")
}

test "a chart has each column's first, last, lowest and highest readings" with scenarios {
  with_store(() => {
    expect points_of("--width 2 --height 6 --bitmap out")
      == ["1,0,5,00,0", "1,0,0,03,9", "1,0,5,04,0", "1,1,5,05,-1", "1,1,4,07,1", "1,1,5,08,0"]
    expect read_file("out") == "P1\n2 6\n10\n10\n10\n10\n11\n11\n"
  })
}

test "a negative scale turns the spike down" with scenarios {
  with_store(() => {
    expect points_of("--width 1 --height 11 --scale -0.5")
      == ["1,0,1,00,0", "1,0,10,03,-4.5", "1,0,0,05,0.5", "1,0,1,08,0"]
  })
}

test "a spike beyond the axis is drawn at the edge, and keeps its value" with scenarios {
  with_store(() => {
    expect points_of("--width 1 --height 5 --axis -2 2")
      == ["1,0,2,00,0", "1,0,0,03,9", "1,0,3,05,-1", "1,0,2,08,0"]
  })
}

test "an excluded period or a gap starts a new stroke" with scenarios {
  with_store(() => {
    _ = output_of("add s", input: "30,1\n")
    expect points_of("--from 1 --width 1 --height 3 --exclude 3 7 --max-gap 10s")
      == ["1,0,0,01,1", "1,0,2,02,0", "2,0,0,07,1", "2,0,2,08,0", "3,0,0,30,1"]
  })
}

test "late readings show at once, and the plan says which summaries were stale" with scenarios {
  with_store(() => {
    _ = output_of("add s late")
    expect points_of("--width 1 --height 1")
      == ["1,0,0,00,0", "1,0,0,03,2", "1,0,0,05.5,-9", "1,0,0,08,0"]
    expect run_command("chart s --width 1 --to 10 --explain").stderr == """
      time: 1970-01-01T00:00:00Z to 1970-01-01T00:00:10Z
      axis: -9 to 2
      summaries used: 3, for 6 readings
      readings used one by one: 4
      blocks read: 4, of which 4 stale

      """
  })
}

test "a chart with no readings is blank" with scenarios {
  with_store(() => {
    _ = output_of("init empty")
    for arguments in ["empty", "s --from 9", "s --to 0", "s --exclude -1 9"] {
      expect output_of("chart {arguments} --width 2 --height 1 --bitmap out") == heading
      expect read_file("out") == "P1\n2 1\n00\n"
    }
  })
}

test "a request that makes no sense is refused" with scenarios {
  with_store(() => {
    for arguments in [
      "--from 5 --to 5", "--exclude 5 4", "--axis 1 1", "--width 0", "--to noon", "--max-gap=-1s",
      "--scale 1e-10",
    ] {
      expect run_command("chart s {arguments}").exit_code == 2
    }

    expect run_command("chart s --bitmap s/manifest")
      == failure("the bitmap can't be saved inside the store")
  })
}

test "a gap limit has to be in whole microseconds, whatever the other options are" with scenarios {
  with_store(() => {
    for command in [
      "chart s --max-gap LIMIT",
      "chart s --max-gap LIMIT --verify",
      "chart --max-gap LIMIT s",
      "chart s --max-gap=LIMIT",
      "log s --max-gap LIMIT",
    ] {
      for limit in [
        "16.6667ms",
        "0.07500000000000001s",
        "1.{"0".repeat(40)}1s",
        "1500ns",
        "0.00000001m",
        "PT0.0000001S",
      ] {
        ended = run_command(command.replace("LIMIT", limit))
        expect ended.exit_code == 2 and ended.stdout == "" and ended.stderr.contains("microsecond")
      }

      for limit in ["16.666000ms", "1.{"0".repeat(40)}s", "1000ns", "0.0000001m"] {
        _ = output_of(command.replace("LIMIT", limit))
      }
    }

    _ = output_of("add s", input: "10,1\n10.016667,2\n10.033333,3\n")
    expect points_of("--from 10 --width 1 --height 3 --max-gap 16.666000ms --fill x --fill 9")
      == ["1,0,2,10,1", "2,0,1,10.016667,2", "2,0,0,10.033333,3"]
  })
}

test "no link gets a bitmap into the store, even if it leads to nothing yet" with scenarios {
  with_store(() => {
    (target, bitmap): (Path, Text) =
      each(("s/manifest", "link"), ("s", "link/out"), ("s/blocks.2", "link"), ("s/out", "chain"))
    file_details.make_symlink(target, "link")
    file_details.make_symlink("link", "chain")
    expect run_command("chart s --bitmap {bitmap}")
      == failure("the bitmap can't be saved inside the store")
  })
}

test "a bitmap replaces none of another store's files, by name or through a link" with scenarios {
  with_store(() => {
    _ = output_of("init other")
    before = snapshot_of("s")
    (target, name): (Path, Text) = each(("s/manifest", "manifest"), ("s/blocks.1", "blocks.1"))
    file_details.make_symlink(target, "soft")
    file_details.make_hard_link(target, "hard")
    for bitmap in ["s/{name}", "soft"] {
      expect run_command("chart other --bitmap {bitmap}")
        == failure("the bitmap can't replace a store's file")
    }

    // These are harmless, and the last replaces a bitmap.
    for bitmap in ["hard", "{name}", "{name}"] {
      _ = output_of("chart other --width 1 --height 1 --bitmap {bitmap}")
    }

    expect snapshot_of("s") == before
  })
}

const first_amendment = "log post --exclude 10 12 --calibrate 5 3 0 --calibrate 1 0.50 100"
  + " --max-gap 2500ms --exclude 9 10 --calibrate 1970-01-01T00:00:05Z -0.125 -40"

const second_amendment = "log post --calibrate 5 -0.000000001 0 --exclude 10 10.5 --uncalibrate 5"
  + " --include 9.5 11.5 --uncalibrate 1"

test "the log is amended and printed, and what takes things out of it acts first" with scenarios {
  on_machine(() => {
    expect output_of("init post") == "" and output_of("log post") == ""
    first = """
      --max-gap 2.5s
      --calibrate 1970-01-01T00:00:01Z 0.5 100
      --calibrate 1970-01-01T00:00:05Z -0.125 -40
      --exclude 1970-01-01T00:00:09Z 1970-01-01T00:00:12Z

      """
    expect output_of(first_amendment) == first
    expect run_command("log post --exclude 0 3 --uncalibrate 2")
      == failure("the log has no calibration that starts at 1970-01-01T00:00:02Z")
    expect output_of("log post") == first

    expect output_of(second_amendment) == """
      --max-gap 2.5s
      --calibrate 1970-01-01T00:00:05Z -0.000000001 0
      --exclude 1970-01-01T00:00:09Z 1970-01-01T00:00:09.5Z
      --exclude 1970-01-01T00:00:10Z 1970-01-01T00:00:10.5Z
      --exclude 1970-01-01T00:00:11.5Z 1970-01-01T00:00:12Z

      """
    expect output_of("log post --max-gap 1m --no-max-gap --uncalibrate 5 --include 0 20")
      == "--max-gap 60s\n"
    expect output_of("log post --no-max-gap") == ""
  })
}

test "a chart follows the log, whether that or the readings came first" with scenarios {
  on_machine(() => {
    _ = output_of("init post --block-size 2 --fanout 2")
    write_file(
      "in",
      "0,7\n1,110\n2,140\n3,80\n4,120\n5,-48\n6,-440\n7,360\n8,-120\n9,9000\n"
        + "10,-9000\n11,-80\n12,-56\n15,-200\n",
    )
    (first, second) = each((first_amendment, "add post in"), ("add post in", first_amendment))
    for command in [first, second] { _ = output_of(command) }
    expect output_of("chart post --from 0 --to 16 --width 2 --height 11 --verify") == """
      stroke,column,row,time,value
      1,0,4,1970-01-01T00:00:00Z,7
      1,0,5,1970-01-01T00:00:01Z,5
      1,0,3,1970-01-01T00:00:02Z,20
      1,0,6,1970-01-01T00:00:03Z,-10
      1,0,4,1970-01-01T00:00:04Z,10
      1,0,5,1970-01-01T00:00:05Z,1
      1,0,0,1970-01-01T00:00:06Z,50
      1,0,10,1970-01-01T00:00:07Z,-50
      1,1,4,1970-01-01T00:00:08Z,10
      2,1,5,1970-01-01T00:00:12Z,2
      3,1,3,1970-01-01T00:00:15Z,20

      """

    _ = output_of(second_amendment)
    command = "chart post --from 4 --to 16 --width 1 --height 5 --max-gap 3s --exclude 7 8"
      + " --scale -0.000000003"
    expect output_of("{command} --verify") == """
      stroke,column,row,time,value
      1,0,4,1970-01-01T00:00:04Z,-0.00000036
      1,0,0,1970-01-01T00:00:05Z,-0.000000000000000144
      1,0,0,1970-01-01T00:00:06Z,-0.00000000000000132
      2,0,0,1970-01-01T00:00:08Z,-0.00000000000000036
      3,0,0,1970-01-01T00:00:11Z,-0.00000000000000024
      4,0,0,1970-01-01T00:00:12Z,-0.000000000000000168
      4,0,0,1970-01-01T00:00:15Z,-0.0000000000000006

      """
    expect run_command("{command} --explain").stderr
      .contains("axis: -0.00000036 to -0.000000000000000144\n")

    expect output_of("chart post --raw --width 1 --height 5 --scale 2") == """
      stroke,column,row,time,value
      1,0,2,1970-01-01T00:00:00Z,14
      1,0,0,1970-01-01T00:00:09Z,18000
      1,0,4,1970-01-01T00:00:10Z,-18000
      1,0,2,1970-01-01T00:00:15Z,-400

      """
  })
}

test "the largest value is printed in full, and drawn at the edge of a given axis" with scenarios {
  with_store(() => {
    _ = output_of("add s", input: "20,2147483647\n")
    _ = output_of("log s --calibrate 20 -9223372036.854775808 -2147483648")
    expect points_of("--from 8 --width 1 --height 3 --scale -9223372036.854775808 --axis -1 1")
      == ["1,0,1,08,0", "1,0,0,20,365375409247655137820686592313.22710305604108288"]
  })
}

test "a chart adds its periods to the log's, and overrides its gap limit or ignores it all"
    with scenarios {
  with_store(() => {
    _ = output_of("add s", input: "30,1\n")
    options = "--from 1 --width 1 --height 3 --explain"
    given = [
      "--exclude 3 5 --exclude 5 7 --max-gap 10s",
      "--exclude 3 5 --max-gap 30s",
      "--exclude 5 7",
    ].map(more => run_command("chart s {options} {more}"))

    _ = output_of("log s --exclude 3 5 --max-gap 10s")
    expect given == ["--exclude 5 7", "--max-gap 30s", "--raw --exclude 5 7"].map(
      more => run_command("chart s {options} {more} --verify")
    )
  })
}

test "fill values are left out of one chart, along with the log and the other options"
    with scenarios {
  on_machine(() => {
    _ = output_of("init post")
    input = "0,10\n1,40\n2,-2147483648\n3,-2147483648\n4,-20\n5,0\n6,30\n7,-2147483648\n"
    expect output_of("add post", input: input) == "added 8 readings\n"
    verify = each("", " --verify")
    expect output_of("chart post --width 8 --height 7 --fill -2147483648{verify}") == """
      stroke,column,row,time,value
      1,0,3,1970-01-01T00:00:00Z,10
      1,1,0,1970-01-01T00:00:01Z,40
      2,4,6,1970-01-01T00:00:04Z,-20
      2,5,4,1970-01-01T00:00:05Z,0
      2,6,1,1970-01-01T00:00:06Z,30

      """

    expect output_of("chart post --from 2 --to 4 --fill -2147483648{verify}") == heading
    expect output_of("log post --calibrate 4 2 30 --exclude 0 1") == """
      --calibrate 1970-01-01T00:00:04Z 2 30
      --exclude 1970-01-01T00:00:00Z 1970-01-01T00:00:01Z

      """

    twice = "chart post --from 4 --to 7 --width 3 --height 5 --fill 30 --fill 0"
    expect output_of(twice + verify) == """
      stroke,column,row,time,value
      1,0,4,1970-01-01T00:00:04Z,-100
      2,2,0,1970-01-01T00:00:06Z,0

      """

    raw = "chart post --width 8 --height 7 --raw --scale -0.5 --exclude 1 2 --fill -2147483648"
    expect output_of(raw + verify) == """
      stroke,column,row,time,value
      1,0,4,1970-01-01T00:00:00Z,-5
      2,4,0,1970-01-01T00:00:04Z,10
      2,5,2,1970-01-01T00:00:05Z,0
      2,6,6,1970-01-01T00:00:06Z,-15

      """
  })
}

test "a window of fill values is blank, and the store stays the same" with scenarios {
  with_store(() => {
    _ = output_of("add s", input: "9,0\n10,0\n11,0\n12,0\n")
    before = snapshot_of("s")
    ended =
      run_command("chart s --from 8 --width 2 --height 1 --explain --verify --fill 0 --bitmap out")
    expect ended.exit_code == 0 and ended.stdout == heading
    expect ended.stderr == """
      time: 1970-01-01T00:00:08Z to 1970-01-01T00:00:12.000001Z
      axis: 0 to 0
      summaries used: 0, for 0 readings
      readings used one by one: 0
      blocks read: 2, of which 0 stale

      """

    expect read_file("out") == "P1\n2 1\n00\n" and snapshot_of("s") == before
  })
}

test "a fill value that isn't a whole number of 32 bits is refused" with scenarios {
  with_store(() => {
    for count in [
      "2147483648", "-2147483649", "1.5", "1.0", "1e3", "0x10", "none", "", "1 --fill x",
    ] {
      ended = run_command("chart s --fill {count}")
      expect ended.exit_code == 2 and ended.stdout == "" and ended.stderr.contains("--fill")
    }

    expect points_of("--fill 2147483647") == points_of("")
    expect points_of("--fill x --fill 9") == points_of("--fill 9")
  })
}

test "the default window has the readings that the log excludes" with scenarios {
  with_store(() => {
    _ = output_of("log s --exclude 0 4 --exclude 5 9")
    expect points_of("--width 3 --height 1") == ["1,1,0,04,0"]
  })
}

test "an amendment that makes no sense is refused, and changes nothing" with scenarios {
  with_store(() => {
    before = snapshot_of("s")
    for arguments in [
      "--calibrate 1 0 0",
      "--calibrate 1 -0.0 0",
      "--calibrate 1 0.0000000001 0",
      "--calibrate 1 9223372037 0",
      "--calibrate 1 1 2147483648",
      "--calibrate 1 1 0.5",
      "--calibrate 1 1",
      "--calibrate noon 1 0",
      "--uncalibrate 0.0000001",
      "--exclude 5 5",
      "--include 5 4",
      "--max-gap=-1s",
      "--raw",
    ] {
      ended = run_command("log s --exclude 1 2 {arguments}")
      expect ended.exit_code == 2 and ended.stdout == ""
    }

    expect run_command("log s --calibrate 1 1 0 --uncalibrate 1").exit_code == 1
    expect snapshot_of("s") == before
  })
}

test "a printed log gives another store the same one, even at the limits" with scenarios {
  with_store(() => {
    printed = """
      --max-gap 1152921504606.846976s
      --calibrate 0000-01-01T00:00:00Z -9223372036.854775808 -2147483648
      --calibrate 9999-12-31T23:59:59.999999Z 9223372036.854775807 2147483647
      --exclude 0000-01-01T00:00:00Z 1969-12-31T23:59:59.999999Z
      --exclude 1970-01-01T00:00:00Z 9999-12-31T23:59:59.999999Z

      """
    expect output_of("log s {printed.lines().join(" ")}") == printed
      and output_of("log s") == printed
  })
}

test "no other command changes the log, and the log doesn't change what info says" with scenarios {
  change = each(Change.all)
  with_stale_store(() => {
    before = output_of("info s")
    printed = output_of(Change.log.on("s"))
    expect output_of("info s") == before
    if each(false, true) { copy_by_links("s", "backup") }
    _ = output_of(change.on("s"))
    expect output_of("log s") == printed
  })
}

test "printing the log doesn't wait for an add, but changing it does" with scenarios {
  with_store(() => {
    feed = start_command("add s")
    feed.type_text("20,1\n")
    _ = tasks.sleep(1s)
    amending = start_command("log s --max-gap 1s")
    _ = tasks.sleep(1s)
    expect output_of("log s") == "" and amending.exit_code() is none
    feed.close_input()

    expect feed.wait_for_exit(1s) == 0 and amending.wait_for_exit(1s) == 0
    expect output_of("log s") == "--max-gap 1s\n"
    expect output_of("info s").contains("last: 1970-01-01T00:00:20Z")
  })
}

test "changing a linked store's log copies no blocks, and leaves the other's log" with scenarios {
  with_store(() => {
    _ = output_of("log s --max-gap 1s")
    copy_by_links("s", "backup")
    _ = output_of("log s --max-gap 2s")
    expect io.is_same_file("s/blocks.1", "backup/blocks.1")
    expect output_of("log s") == "--max-gap 2s\n" and output_of("log backup") == "--max-gap 1s\n"
  })
}

// Like `with_store`, but a late reading has made a summary stale.
fn with_stale_store(scene: fn()) {
  with_store(() => {
    _ = output_of("add s", input: "1.5,4\n")
    scene()
  })
}

test "refreshing and compacting keep the chart, and compacting frees space" with scenarios {
  with_stale_store(() => {
    before = points_of("")
    expect output_of("refresh s") == "" and points_of("") == before
    expect output_of("info s").contains("late readings: 0")
    refreshed = read_file_bytes("s/blocks.1") else panic("the store has its first file")

    expect output_of("compact s") == "" and points_of("") == before
    expect read_file_bytes("s/blocks.1") is none
    expect read_file_bytes("s/blocks.2") is some(compacted) and compacted.size < refreshed.size
  })
}

// The message for damage to a byte of this store's blocks, which have all been written just once.
fn damage_at(store: Store, offset: Int) -> Text {
  block = with_descendants(store.file, store.pyramid.roots())
      .first_where(it => 0 <= offset - it.place.offset < it.place.size)
    else panic("a block has it")
  "\"s/blocks.1\" is damaged, in the block from {block.times()}"
}

test "damaged or missing blocks are reported, and no bitmap is saved" with scenarios {
  with_store(() => {
    var saved = read_file_bytes("s/blocks.1") else panic("the store has its first file")
    saved[5] ^= 1
    write_file("s/blocks.1", saved)
    ended = run_command("chart s --bitmap out")
    message =
      `"s/blocks.1" is damaged, in the block from 1970-01-01T00:00:00Z through 1970-01-01T00:00:01Z`
    expect ended == CommandResult { ..failure(message), stdout: heading }
    expect read_file("out") is none
    expect run_command("compact s") == failure(message)
    expect read_file_bytes("s/blocks.1") == saved

    remove_file("s/blocks.1")
    for command in ["chart s", "add s more"] {
      expect run_command(command) == failure(`"s/blocks.1": no such file or folder`)
    }
  })
}

test "whichever byte is damaged, a chart is either right or refused, and --verify refuses it"
    with scenarios {
  set_time_limit(120s)
  with_stale_store(() => {
    if each(false, true) { _ = output_of(Change.log.on("s")) }
    right = run_command("chart s --width 2")
    for name in ["s/manifest", "s/blocks.1"] {
      saved = read_file_bytes(name) else panic("the store has both files")
      sound = stores.open("s")
      messages = List.filled_by(saved.size, at => {
        failure(
          if name == "s/manifest" { "\"{name}\" is damaged" } else { damage_at(sound, at) }
        ).stderr
      })

      for at, message in messages {
        var damaged = copy saved
        damaged[at] ^= 0x10
        write_file(name, damaged)
        ended = run_command("chart s --width 2")
        expect ended == right or (ended.exit_code == 1 and ended.stderr == message)
        ended_verified = run_command("chart s --width 2 --verify")
        expect ended_verified.exit_code == 1 and ended_verified.stderr == message
      }

      write_file(name, saved)
    }
  })
}

// The first version of the program wrote these files, for the store that `with_stale_store` makes.
const first_format = embed "first_format/"

test "a store in the first format acts like a new one" with scenarios {
  with_stale_store(() => {
    _ = output_of("init old")
    for (name, saved) in first_format { write_file("old/{name}", saved) }
    for change in [Change.init, :add_more, :add_late, :refresh, :compact] {
      outputs = ["old", "s"].map(store => {
        commands: List<Text> = [
          "info {store}",
          "chart {store} --verify",
          "chart {store} --width 2",
          change.on(store),
        ]
        commands.map(command => output_of(command))
      })

      expect outputs[0] == outputs[1]
    }

    expect output_of("chart old --verify") == output_of("chart s")
  })
}

// A round trip can't see a change to both the writing and the reading. This store has a parent,
// values of each width, steady and unsteady times, late readings and a recent one.
const second_format = embed "second_format/"

test "a store that was saved in today's format still gives its readings" with scenarios {
  on_machine(() => {
    for (name, saved) in second_format { write_file("s/{name}", saved) }
    expect output_of("log s") == ""
    expect readings_in("s", "--verify --width 1000 --height 300") == """
      1969-12-31T23:59:59Z,7
      1970-01-01T00:00:00Z,0
      1970-01-01T00:00:01Z,1
      1970-01-01T00:00:02Z,0
      1970-01-01T00:00:03Z,2
      1970-01-01T00:00:04Z,-300
      1970-01-01T00:00:04.5Z,300
      1970-01-01T00:00:05Z,0
      1970-01-01T00:00:07.000001Z,1
      1970-01-01T00:00:08Z,-2147483648
      1970-01-01T00:00:10Z,2147483647
      1970-01-01T00:00:12Z,0
      1970-01-01T00:00:14Z,5
      1970-01-01T00:00:15Z,1

      """
  })
}

const state_commands: List<Text> = ["info s", "chart s", "log s"]

// One of each kind of command that changes a store.
table Change | command: Str | arguments: Str {
  init       | "init"       | ""
  add_more   | "add"        | "more"
  add_late   | "add"        | "late"
  refresh    | "refresh"    | ""
  compact    | "compact"    | ""
  log        | "log"        | "--max-gap 3s --calibrate 4 -2 1 --exclude 6 7"
}

fn Change.on(self, store: Str) -> Text { "{@command} {store} {@arguments}".trim() }

// Runs a command again and again, with an interruption just before each of its file operations in
// turn, and then after its last. `set_up` comes before each run, and `check` gets both results.
fn interrupt_everywhere<T>(
  set_up: fn() fails io.Error,
  command: Str,
  interruption: concurrent fn() -> T fails io.Error,
  check: fn(CommandResult, T),
) {
  var operation = 0, was_paused = true
  while was_paused {
    operation += 1
    set_up()
    (ended, result) =
      sim.pause_at_file_operation(operation, 1m, () => run_command(command), _ => interruption())
    was_paused = result is not none
    check(ended, result else interruption())
  }

  expect operation > 2
}

test "whatever fails, a change is made whole or not at all" with scenarios {
  set_time_limit(120s)
  change = each(Change.all)
  with_stale_store(() => check_all_or_nothing(change.on("s"), reads: state_commands))
}

test "whatever fails, a new store is made whole or not at all" with scenarios {
  with_store(() => check_all_or_nothing("init new", reads: ["info new"]))
}

test "two changes at once act as if one ran after the other" with scenarios {
  (first, second) = (each(Change.all), each(Change.all))
  with_stale_store(() => check_concurrent(first.on("s"), second.on("s"), reads: state_commands))
}

test "so do two amendments, even if one removes the other's calibration" with scenarios {
  other = each("log s --calibrate 4 5 0 --include 0 9 --exclude 7 8", "log s --uncalibrate 4")
  with_store(() => check_concurrent(Change.log.on("s"), other, reads: state_commands))
}

test "a chart shows the store from before a change or after it" with scenarios {
  change = each(Change.all)
  with_stale_store(() => {
    (first, second) = each(("chart s", change.on("s")), (change.on("s"), "chart s"))
    check_concurrent(first, second, reads: state_commands)
  })
}

test "an add that's waiting for its input stays with its store, though a new one takes the name"
    with scenarios {
  with_store(() => {
    feed = start_command("add s")
    feed.type_text("20,1\n")
    _ = tasks.sleep(1s)
    expect feed.exit_code() is none
    io.rename("s", "archive")
    _ = output_of("init s")
    _ = output_of("add s", input: "30,5\n")
    feed.close_input()

    expect feed.wait_for_exit(1s) == 0
    expect points_of("--width 1 --height 1") == ["1,0,0,30,5"]
    expect output_of("info archive").contains("last: 1970-01-01T00:00:20Z")
  })
}

// Gives the name `s` to another store.
fn swap_stores() {
  io.rename("s", "archive")
  io.rename("next", "s")
}

fn make_stores_to_swap() {
  for name in ["s", "next", "archive"] { remove_store(name) }
  for command in [
    "init s --block-size 2",
    "add s quiet",
    "add s late",
    "init next --block-size 3",
    "add next more",
  ] {
    _ = output_of(command)
  }
}

// Commands that show all that each of these stores has.
fn reads_of(names: [Str]) -> List<Text> {
  names.flat_map(store => ["info {store}", "chart {store} --verify", "log {store}"])
}

// A command's result, and then what each store has after the swap.
fn outcome_of_swap(ended: CommandResult) -> List<CommandResult> {
  [ended] + reads_of(["s", "archive"]).map(command => run_command(command))
}

test "whenever a store is swapped for another, a command acts on just one of them" with scenarios {
  set_time_limit(120s)
  command = each(Change.all.map(change => change.on("s")) + ["chart s"])
  on_machine(() => {
    allowed = [true, false].map(swaps_first => {
      make_stores_to_swap()
      if swaps_first { swap_stores() }
      ended = run_command(command)
      if not swaps_first { swap_stores() }
      outcome_of_swap(ended)
    })

    interrupt_everywhere(make_stores_to_swap, command, swap_stores, (ended, _) => {
      expect allowed.has(outcome_of_swap(ended))
    })
  })
}

fn set_free_bytes(count: Int) {
  main_host().edit_disk(disk => { disk.free_bytes = count })
}

test "a compaction that fills the disk doesn't stop the live feed" with scenarios {
  with_store(() => {
    _ = output_of("add s", input: List.filled_by(100, n => "{n},0\n").join(""))
    set_free_bytes(2000)
    expect run_command("compact s").stderr.contains("s/blocks.2")
    expect output_of("add s", input: "100,1\n") == "added 1 reading\n"
  })
}

test "wherever the disk fills up, a change that fails leaves the files as they were"
    with scenarios {
  set_time_limit(120s)
  change = each(Change.all)
  with_stale_store(() => {
    if each(false, true) { copy_by_links("s", "backup") }
    before = snapshot_of("s")
    var room = 0
    loop {
      set_free_bytes(room)
      ended = run_command(change.on("s"))
      if ended.exit_code == 0 { break }
      expect ended.stderr.contains("the disk is full") and snapshot_of("s") == before
      room += 40
    }

    expect room > 0
  })
}

test "so does a long input that ends in a bad line" with scenarios {
  with_store(() => {
    if each(false, true) { copy_by_links("s", "backup") }
    before = snapshot_of("s")
    input = List.filled_by(5000, n => "{n + 9},0\n").join("") + "oops"
    expect run_command("add s", input: input).exit_code == 1 and snapshot_of("s") == before
  })
}

test "whatever stops a change, the next one leaves no spare file of blocks" with scenarios {
  set_time_limit(120s)
  change = each(Change.all)
  with_stale_store(() => {
    if each(false, true) { copy_by_links("s", "backup") }
    _ = simulate(() => run_command(change.on("s")))
    _ = output_of(each("add s more", "log s --no-max-gap"))
    expect io.list_names("s") is ["blocks.1" | "blocks.2", "manifest"]
  })
}

test "no change removes a file that the program can't have made" with scenarios {
  change = each(Change.all)
  with_store(() => {
    names: List<Text> = ["blocks.0", "blocks.01", "blocks.-1", "blocks.20270108", "blocks.1.bak"]
    for name in names { write_file("s/{name}", "a user's") }
    _ = output_of(change.on("s"))
    for name in names { expect read_file("s/{name}") == "a user's" }
  })
}

test "nor the only blocks that are left, if an older manifest is put back" with scenarios {
  change = each(Change.all)
  with_store(() => {
    older = io.read("s/manifest")
    _ = output_of("compact s")
    write_file("s/manifest", older)
    before = snapshot_of("s")
    expect run_command(change.on("s")).exit_code == 1 and snapshot_of("s") == before
  })
}

// The owner, the group and the mode of a file in `s`.
fn access_to(name: Str) -> (Int, Int, Int) {
  details = file_details.metadata("s/{name}", follow: false) else panic("the file is there")
  (details.user, details.group, details.mode)
}

test "a compaction leaves the blocks to the group that adds to them" with scenarios {
  with_store(() => {
    file_details.chown("s/blocks.1", none, 50)
    file_details.chmod("s/blocks.1", 0o660)
    _ = output_of("compact s")
    expect access_to("blocks.2") == (0, 50, 0o660)
  })
}

// Does what `cp -al` does.
fn copy_by_links(from: Str, to: Str) {
  io.make_folders("./{to}")
  for name in io.list_names("./{from}") {
    file_details.make_hard_link("./{from}/{name}", "./{to}/{name}")
  }

  io.sync("./{to}")
}

test "changing a linked backup leaves the original's newer readings" with scenarios {
  on_machine(() => {
    _ = output_of("init post")
    _ = output_of("add post", input: List.filled_by(1000, n => "{n},1\n").join(""))
    copy_by_links("post", "backup")
    _ = output_of("add post", input: List.filled_by(1000, n => "{1000 + n},2\n").join(""))
    _ = output_of("refresh backup")
    expect output_of("chart post --width 1 --verify") == """
      stroke,column,row,time,value
      1,0,299,1970-01-01T00:00:00Z,1
      1,0,0,1970-01-01T00:16:40Z,2
      1,0,0,1970-01-01T00:33:19Z,2

      """
  })
}

// Makes a copy that shares no file.
fn copy_store(from: Str, to: Str) {
  io.make_folders("./{to}")
  for name in io.list_names("./{from}") { io.copy_file("./{from}/{name}", "./{to}/{name}") }
}

// A store's twin gets the same commands, but shares no file.
fn make_twin(from: Str, store: Str) { copy_store(from, "twin-{store}") }

fn copy_with_twin(from: Str, to: Str) {
  copy_by_links(from, to)
  make_twin("twin-{from}", to)
}

// Each step picks one of the stores that there are so far.
type Pick = Int where 0 <= it < 4
type Action = link | make_read_only | change(Change) | feed(i8) | refused_feed
type Steps = List<(Pick, Action)> where it.size <= 12

test "after any commands on any linked copies, each store holds just what its twin does" (
  steps: Steps,
) with scenarios {
  set_time_limit(120s)
  with_stale_store(() => {
    make_twin("s", "s")
    copy_with_twin("s", "backup")
    var names: List<Text> = ["s", "backup"], read_only = Map<Text, Snapshot>()
    for at, (pick, action) in steps {
      store = names[pick % names.size]
      lines = List.filled_by(3, n => "{20 + 3 * at + n},VALUE\n").join("")
      match action {
        :link => {
          copy_with_twin(store, "copy{at}")
          names.push("copy{at}")
        }
        :make_read_only => {
          make_read_only(store)
          read_only[store] = snapshot_of(store)
        }
        :change(change) if read_only.has(store) => expect is_denied(change.on(store))
        :feed(_) | :refused_feed if read_only.has(store) => expect is_denied("add {store} more")
        :change(change) =>
          expect output_of(change.on(store)) == output_of(change.on("twin-{store}"))
        :feed(value) => {
          input = lines.replace("VALUE", "{value}")
          expect output_of("add {store}", input) == output_of("add twin-{store}", input)
        }
        :refused_feed => expect run_command(
          "add {store}",
          input: lines.replace("VALUE", "0") + "oops\n",
        ) == failure("nothing was added: line 4: expected TIME,VALUE")
      }
    }

    for store in names { expect is_like_twin(store) }
    for store, before in read_only { expect snapshot_of(store) == before }
  })
}

// Makes `s`, and a linked `backup` that's older than its last blocks. That's how they are after a
// copy that's made during an add. Both have a late reading, and a twin.
fn make_linked_stores() {
  for name in ["s", "backup", "twin-s", "twin-backup"] { remove_store(name) }
  for command in ["init s --block-size 2 --fanout 2", "add s quiet", "add s late"] {
    _ = output_of(command)
  }

  make_twin("s", "backup")
  io.make_folders("backup")
  file_details.make_hard_link("s/manifest", "backup/manifest")
  _ = output_of("add s", input: "20,5\n21,6\n22,7\n")
  file_details.make_hard_link("s/blocks.1", "backup/blocks.1")
  make_twin("s", "s")
}

fn with_linked_stores(scene: fn()) {
  with_store(() => {
    make_linked_stores()
    scene()
  })
}

fn contents_of(store: Str) -> Text {
  output_of("log {store}") + readings_in(store, "--raw --verify")
}

fn is_like_twin(store: Str) -> Bool { contents_of(store) == contents_of("twin-{store}") }

// `commands_for` gives some commands for two linked stores, which it gets in each order. The first
// is interrupted by the others, and the twins get the same commands one after another.
fn check_overlap(commands_for: fn(Str, Str) -> List<Text>) {
  (one, other) = each(("s", "backup"), ("backup", "s"))
  make_linked_stores()
  on_twins = commands_for("twin-{one}", "twin-{other}").map(command => output_of(command))
  expected = (contents_of("twin-s"), contents_of("twin-backup"))

  commands = commands_for(one, other)
  interrupt_everywhere(
    make_linked_stores,
    commands[0],
    () => commands[1..].map(command => output_of(command)),
    (ended, outputs) => {
      expect ended == success(on_twins[0]) and outputs == on_twins[1..]
      expect (contents_of("s"), contents_of("backup")) == expected
    },
  )
}

test "linked stores can be changed at the same time" with scenarios {
  set_time_limit(120s)
  change = each(Change.all)
  on_machine(() => {
    check_overlap((one, other) => [change.on(one), "refresh {other}", "add {other} more"])
  })
}

test "a chart keeps its blocks, though its store moves on and the other is then changed"
    with scenarios {
  set_time_limit(120s)
  change = each(Change.add_more, Change.compact)

  // The chart reads every block, and looks the same whether it starts before the change or after.
  options = "--verify --to 30 --exclude 9 13"
  on_machine(() => {
    check_overlap((one, other) => ["chart {one} {options}", change.on(one), "refresh {other}"])
  })
}

test "an add whose store is removed doesn't write over a linked copy's readings" with scenarios {
  with_store(() => {
    make_twin("s", "s")
    feed = start_command("add s")
    feed.type_text("20,7\n21,8\n")
    _ = tasks.sleep(1s)
    copy_with_twin("s", "backup")
    io.remove_tree("s")
    expect output_of("add backup more") == output_of("add twin-backup more")
    feed.close_input()

    expect feed.wait_for_exit(1s) == 1 and is_like_twin("backup")
  })
}

test "whatever fails in the first change after a copy, neither store loses anything"
    with scenarios {
  set_time_limit(120s)
  command = each(Change.all).on(each("s", "backup"))
  with_linked_stores(() => check_all_or_nothing(command, reads: reads_of(["s", "backup"])))
}

test "nor if the copy was made read-only" with scenarios {
  set_time_limit(120s)
  change = each(Change.add_more, Change.log)
  with_linked_stores(() => {
    make_read_only("backup")
    check_all_or_nothing(change.on("s"), reads: state_commands + ["chart backup --verify"])
  })
}

test "only the first change after a copy moves the blocks, and they keep their permissions"
    with scenarios {
  with_store(() => {
    file_details.chown("s/blocks.1", none, 50)
    file_details.chmod("s/blocks.1", 0o660)
    copy_by_links("s", "backup")
    for command in ["add s more", "add s late", "add backup more"] { _ = output_of(command) }
    expect io.list_names("s") == ["blocks.2", "manifest"]
    expect io.list_names("backup") == ["blocks.1", "manifest"]
    expect access_to("blocks.2") == (0, 50, 0o660)
  })
}

test "a damaged block stops a linked store's feed no more than a plain one's, and stays reported"
    with scenarios {
  with_store(() => {
    var saved = io.read("s/blocks.1")
    offset = each(5, saved.size - 1)
    message = damage_at(stores.open("s"), offset).replace("blocks.1", "blocks.2")
    saved[offset] ^= 1
    write_file("s/blocks.1", saved)
    make_twin("s", "s")
    copy_by_links("s", "backup")
    expect run_command("add s more") == CommandResult {
      exit_code: 0,
      stdout: output_of("add twin-s more"),
      stderr: "tremor: {message}, so any late readings in it stay late\n",
    }

    expect output_of("info s") == output_of("info twin-s")
    expect output_of("chart s --from 8") == output_of("chart twin-s --from 8")
    expect run_command("chart s --verify").stderr == failure(message).stderr
    expect io.read("backup/blocks.1") == saved
  })
}

// Does what `chmod -R a-w` does.
fn make_read_only(store: Str) {
  for path in paths_in(store) { file_details.chmod(path, mode_of(path) & ~0o222) }
}

// Removes a store if it's there, even if it's read-only.
fn remove_store(store: Str) {
  if io.exists("./{store}") { file_details.chmod("./{store}", 0o755) }
  io.remove_tree("./{store}")
}

// A store's files, and then its folder.
fn paths_in(store: Str) -> List<Path> {
  var paths = List<Path>()
  for name in io.list_names("./{store}") { paths.push("./{store}/{name}") }
  paths.push("./{store}")
  paths
}

fn mode_of(path: Path) -> Int {
  file_details.metadata(path, follow: false)?.mode else panic("the file is there")
}

// The name, the mode and the contents of each of a store's files.
type Snapshot = List<(Text, Int, List<u8>)>

fn snapshot_of(store: Str) -> Snapshot {
  io.list_names("./{store}")
    .map(name => (name, mode_of("./{store}/{name}"), io.read("./{store}/{name}")))
}

fn is_denied(command: Str) -> Bool {
  ended = run_command(command)
  ended.exit_code == 1 and ended.stdout == "" and ended.stderr.contains("access is denied")
}

test "a read-only backup doesn't stop the feed, even once it's deleted" with scenarios {
  on_machine(() => {
    _ = output_of("init post")
    _ = output_of("add post", input: List.filled_by(1000, n => "{n},1\n").join(""))
    copy_by_links("post", "backup")
    make_read_only("backup")
    if each(false, true) { remove_store("backup") }
    _ = output_of(each("info post", "log post --max-gap 1s", "refresh post", "compact post"))
    expect output_of("add post", input: "1000,2\n") == "added 1 reading\n"
  })
}

test "a store with readable files can be changed, at the cost of one compaction" with scenarios {
  set_time_limit(120s)
  change = each(Change.all)
  with_stale_store(() => {
    make_twin("s", "s")
    if each(false, true) { copy_by_links("s", "backup") }
    for name in ["manifest", "blocks.1"] { file_details.chmod("s/{name}", each(0o400, 0o644)) }
    for next in [change, Change.log, Change.add_more, Change.add_late, Change.refresh] {
      expect output_of(next.on("s")) == output_of(next.on("twin-s"))
    }

    expect is_like_twin("s") and io.list_names("s") is ["blocks.1" | "blocks.2", "manifest"]
  })
}

test "after a read-only backup, the group that shares a store can write its files again"
    with scenarios {
  with_store(() => {
    for path in paths_in("s") {
      file_details.chown(path, none, 50)
      file_details.chmod(path, mode_of(path) & 0o770 | 0o020)
    }

    copy_by_links("s", "backup")
    make_read_only("backup")
    _ = output_of("add s more")
    for name in ["manifest", "blocks.2"] { expect access_to(name) == (0, 50, 0o660) }
  })
}

test "wherever in a change its backup is made and protected, the change succeeds" with scenarios {
  set_time_limit(120s)
  change = each(Change.all)
  with_store(
    () => interrupt_everywhere(
      () => {
        for name in ["post", "backup"] { remove_store(name) }
        copy_store("s", "post")
      },
      change.on("post"),
      () => {
        copy_by_links("post", "backup")
        make_read_only("backup")
      },
      (ended, _) => {
        expect ended == success(ended.stdout)
        expect output_of("add post more") == "added 4 readings\n"
      },
    )
  )
}

// Starts a batch of a live feed, which lasts until its input is closed.
fn start_batch(store: Str, second: Int) -> HostProcess {
  batch = start_command("add {store}")
  batch.type_text("{second},1\n")
  batch
}

test "a change waits for a feed's current batch, and not for the next" with scenarios {
  with_store(() => {
    current = start_batch("s", 20)
    _ = tasks.sleep(1s)
    waiting = start_command("add s", piped_input: "5,5\n".bytes)
    _ = tasks.sleep(15s)
    current.close_input()
    expect current.wait_for_exit(1s) == 0
    next = start_batch("s", 21)

    expect waiting.wait_for_exit(1s) == 0 and waiting.stdout() == "added 1 reading\n"
    expect waiting.stderr() == ""
    next.close_input()
    expect next.wait_for_exit(1s) == 0
  })
}

// A change that starts this many milliseconds after the one before, and may be killed as it waits.
data Waiter { change: Change, delay: Delay, is_killed: Bool }
type Delay = Int where 1 <= it <= 12_000
type Waiters = List<Waiter> where it.size <= 5

test "whatever changes are waiting, they all go before the next batch, and hold up nothing else" (
  waiters: Waiters,
) with scenarios {
  set_time_limit(120s)
  with_stale_store(() => {
    make_twin("s", "s")
    current = start_batch("s", 20)
    _ = tasks.sleep(1s)
    started = waiters.map(waiter => {
      process = start_command(waiter.change.on("s"))
      _ = tasks.sleep(waiter.delay * 1ms)
      process
    })

    _ = tasks.sleep(1s)
    copy_by_links("s", "backup")
    for command in ["chart s", "log s", "info s", "add backup more"] { _ = output_of(command) }
    for at, process in started {
      expect process.exit_code() is none
      if waiters[at].is_killed { process.signal(:kill) }
    }

    current.close_input()
    expect current.wait_for_exit(1s) == 0
    _ = output_of("add twin-s", input: "20,1\n")
    next = start_batch("s", 21)
    for at, process in started {
      if waiters[at].is_killed { continue }
      expect process.wait_for_exit(1s) == 0 and process.stderr() == ""
      expect process.stdout() == output_of(waiters[at].change.on("twin-s"))
    }

    expect is_like_twin("s")
    next.close_input()
    expect next.wait_for_exit(1s) == 0
  })
}

test "changes that wait for another program's flock then go in the order that they came"
    with scenarios {
  with_store(() => {
    lock = io.lock("s/")
    started = List.filled_by(6, n => {
      process = start_command("log s --exclude {n} {n + 1}")
      _ = tasks.sleep(3s)
      process
    })

    expect output_of("log s") == ""
    _ = take lock
    for n, process in started {
      expect process.wait_for_exit(1s) == 0 and process.stderr() == ""
      expect process.stdout() == "--exclude 1970-01-01T00:00:00Z 1970-01-01T00:00:0{n + 1}Z\n"
    }
  })
}

fn says_damaged(ended: CommandResult, exit_code: Int, stdout: Str) -> Bool {
  ended.exit_code == exit_code and ended.stdout == stdout and ended.stderr.contains("is damaged")
}

test "late readings in a damaged block stay late, and don't refuse their add" with scenarios {
  on_machine(() => {
    _ = output_of("init post --block-size 4 --max-late 1")
    _ = output_of("add post", input: "0,1\n1,2\n2,3\n3,4\n")
    write_file("post/blocks.1", "X".repeat(1024))
    input = "0.5,9\n2.5,9\n10,1\n10.016667,2\n10.033333,3\n"
    expect says_damaged(run_command("add post", input: input), 0, "added 5 readings\n")

    refresh = run_command("refresh post")
    expect says_damaged(refresh, 1, "") and refresh.stderr.contains("1970-01-01T00:00:03Z")
    expect output_of("info post") == """
      first: 1970-01-01T00:00:00Z
      last: 1970-01-01T00:00:10.033333Z
      readings in blocks: 4
      recent readings: 3
      late readings: 2
      levels: 1

      """
  })
}

fn as_lines(readings: [Reading]) -> Text {
  readings.map(reading => "{Timestamp.of(reading.time)},{reading.value}\n").join("")
}

// These blocks, and all that are below them.
fn with_descendants(file: BlockFile, tops: [Block]) -> List<Block> {
  var found = List<Block>()
  for block in tops {
    found.push(block)
    if file.read(block) is :children(children) { found.append(with_descendants(file, children)) }
  }

  found
}

// Damages some blocks of `s`, or mends them if it did so before.
fn flip_bits_of(chosen: [Block]) {
  name = io.list_names("s")[0]
  var saved = io.read("s/{name}")
  for block in chosen { saved[block.place.offset] ^= 0x40 }
  write_file("s/{name}", saved)
}

fn Block.has(self, reading: Reading) -> Bool {
  @summary.first.time <= reading.time <= @summary.last.time
}

fn Block.times(self) -> Text {
  "{Timestamp.of(@summary.first.time)} through {Timestamp.of(@summary.last.time)}"
}

fn Block.is_named_in(self, message: Str) -> Bool { message.contains(@times()) }

type Batches = List<Batch> where it.size <= 4
type Picks = List<u8> where 1 <= it.size <= 3

test "whichever blocks are damaged, add keeps every reading, and builds in all that miss them" (
  earlier: Batches,
  picks: Picks,
  later: Batches,
  is_linked: Bool,
) with scenarios {
  set_time_limit(120s)
  on_machine(() => {
    var model = Model {}
    _ = output_of("init s --block-size 2 --fanout 2 --max-late 0")
    _ = output_of("add s", as_lines(model.add(:scattered(List.filled_by(8, n => Arrival {
      second: 5 + 7 * n,
      value: 0,
    })))))

    for batch in earlier { _ = output_of("add s", as_lines(model.add(batch))) }
    sound = stores.open("s")
    all_blocks = with_descendants(sound.file, sound.pyramid.roots())
    damaged = Set.of(picks.map(pick => pick % all_blocks.size)).map(at => all_blocks[at])
    flip_bits_of(damaged)
    if is_linked { copy_by_links("s", "backup") }

    for batch in later {
      readings = model.add(batch)
      ended = run_command("add s", input: as_lines(readings))
      expect ended.exit_code == 0
      expect ended.stdout == "added {readings.size.with_noun("reading", "readings")}\n"
      for line in ended.stderr.lines() { expect damaged.any(block => block.is_named_in(line)) }
      for reading in readings {
        around = damaged.filter(block => block.has(reading))
        expect around.is_empty() or around.any(block => block.is_named_in(ended.stderr))
      }
    }

    late = stores.open("s").pyramid.late.all()
    expect late.all(reading => damaged.any(block => block.has(reading)))
    needing: List<Text> = ["compact s", "chart s --verify", "chart s --max-gap 0s"]
    for command in needing + if late.is_empty() { [] } else { ["refresh s"] } {
      ended = run_command(command)
      expect ended.exit_code == 1 and damaged.any(block => block.is_named_in(ended.stderr))
    }

    exclusions = damaged.map(block => {
      "--exclude {Timestamp.of(block.summary.first.time)} {Timestamp.of(block.summary.last.time + 1us)}"
    })

    expect readings_in("s", exclusions.join(" "))
      == as_lines(model.readings().filter(reading => not damaged.any(block => block.has(reading))))

    flip_bits_of(damaged)
    expect readings_in("s", "--verify") == as_lines(model.readings())
    _ = output_of("refresh s")
    expect readings_in("s", "--verify") == as_lines(model.readings())
  })
}

// The bytes in all of a store's files.
fn room_of(store: Str) -> Int { io.list("./{store}").sum(entry => entry.stat.size) }

test "adding the same readings again takes no more room" with scenarios {
  on_machine(() => {
    write_file("in", List.filled_by(3000, n => "{n},{n % 1000}\n").join(""))
    _ = output_of("init post --max-late {each(1000, 65_536)}")
    _ = output_of("add post in")
    once = room_of("post")
    for _ in 0..2 {
      expect output_of("add post in") == "added 3,000 readings\n" and room_of("post") == once
    }
  })
}
