// Runs the real main on a simulated machine. The tests that do so are in scenes/, with a file for
// each subject, and these are the helpers that they share.
import sim
import server/scenarios { CommandResult, run_command }
import ./series { Reading }

// Runs a test on a machine that has the program, three inputs, and no store.
pub fn on_machine(scene: fn()) {
  files = [
    ("quiet", "time,value\n0,0\n1,1\n2,0\n3,9\n4,0\n5,-1\n6,0\n7,1\n8,0\n"),
    ("more", "9,1\n10,0\n11,-3\n12,0\n"),
    ("late", "5.5,-9\n3,2\n"),
  ]

  scenarios.run(
    main,
    autostart: false,
    files: files.map(((name, text)) => (name, text.bytes)),
    scene,
  )
}

// Runs a test with a store `s` that has the readings in `quiet`, in tiny blocks.
pub fn with_store(scene: fn()) {
  on_machine(() => {
    expect output_of("init s --block-size 2 --fanout 2") == ""
    expect output_of("add s quiet") == "added 9 readings\n"
    scene()
  })
}

// Like `with_store`, but a late reading has made a summary stale.
pub fn with_stale_store(scene: fn()) {
  with_store(() => {
    _ = output_of("add s", input: "1.5,4\n")
    scene()
  })
}

pub fn output_of(command: Str, input: Str = "") -> Text {
  ended = run_command(command, input: input)
  expect ended == success(ended.stdout)
  ended.stdout
}

pub fn success(stdout: Str) -> CommandResult { CommandResult { exit_code: 0, stdout } }

pub fn failure(message: Str) -> CommandResult {
  CommandResult { exit_code: 1, stderr: "tremor: {message}\n" }
}

// One of each kind of command that changes a store.
pub table Change | command: Str | arguments: Str {
  init           | "init"       | ""
  add_more       | "add"        | "more"
  add_late       | "add"        | "late"
  refresh        | "refresh"    | ""
  compact        | "compact"    | ""
  log            | "log"        | "--max-gap 3s --calibrate 4 -2 1 --exclude 6 7"
}

pub fn Change.on(self, store: Str) -> Text { "{@command} {store} {@arguments}".trim() }

pub const state_commands: List<Text> = ["info s", "chart s", "log s"]

// Commands that show all that each of these stores has.
pub fn reads_of(names: [Str]) -> List<Text> {
  names.flat_map(store => ["info {store}", "chart {store} --verify", "log {store}"])
}

// Runs a command again and again, with an interruption just before each of its file operations in
// turn, and then after its last. `set_up` comes before each run, and `check` gets both results.
pub fn interrupt_everywhere<T>(
  set_up: fn() fails io.Error,
  command: Str,
  interruption: concurrent fn() -> T fails io.Error,
  check: fn(CommandResult, T),
) {
  var operation = 0, was_paused = true
  while was_paused {
    operation += 1
    set_up()
    (ended, result) =
      sim.pause_at_file_operation(operation, 1m, () => run_command(command), _ => interruption())
    was_paused = result is not none
    check(ended, result else interruption())
  }

  expect operation > 2
}

pub const heading = "stroke,column,row,time,value\n"

// The lines that a chart prints after its heading.
fn chart_lines(store: Str, options: Str) -> List<Text> {
  printed = output_of("chart {store} {options}")
  expect printed.starts_with(heading)
  printed[heading.size..].lines().map(line => "{line}")
}

// The points of a verified chart of `s`, with each time cut down to its seconds.
pub fn points_of(options: Str) -> List<Text> {
  chart_lines("s", "--verify {options}")
    .map(line => line.replace("1970-01-01T00:00:", "").replace("Z", ""))
}

// Each reading that a chart shows, in the form that `as_lines` gives. With no gap allowed, each
// one is a point.
pub fn readings_in(store: Str, options: Str) -> Text {
  chart_lines(store, "--max-gap 0s --width 1 --height 1 {options}")
    .map(point => "{point.split(',').list()[3..].join(",")}\n")
    .join("")
}

pub fn as_lines(readings: [Reading]) -> Text {
  readings.map(reading => "{Timestamp.of(reading.time)},{reading.value}\n").join("")
}
