// What `add` accepts, refuses and keeps.
import io
import server/scenarios { CommandResult, run_command, write_file }
import ../main {
  as_lines, failure, heading, on_machine, output_of, points_of, readings_in, with_store,
}
import ../samples { reading_at }

test "readings are kept from one run to the next" with scenarios {
  with_store(() => {
    expect output_of("add s", input: "2.5,7\n") == "added 1 reading\n"
    expect output_of("info s") == """
      first: 1970-01-01T00:00:00Z
      last: 1970-01-01T00:00:08Z
      readings in blocks: 8
      recent readings: 1
      late readings: 1
      levels: 3

      """
  })
}

test "a missing store or input is reported" with scenarios {
  with_store(() => {
    no_store = failure("there's no store in typo, and `tremor init` makes one")
    expect run_command("info typo") == no_store and run_command("add typo more") == no_store
    expect run_command("log typo") == no_store and run_command("log typo --no-max-gap") == no_store
    expect run_command("add s x") == failure("\"x\": no such file or folder")
  })
}

test "neither a bad line nor a second init changes the store" with scenarios {
  with_store(() => {
    before = output_of("info s")
    expect run_command("add s", input: "20,1\n\n21\n")
      == failure("nothing was added: line 3: expected TIME,VALUE")
    expect output_of("init s") == ""
    expect output_of("info s") == before
  })
}

fn lacks_newline(ended: CommandResult, line_number: Int) -> Bool {
  ended.exit_code == 1
    and ended.stdout == ""
    and ended.stderr.starts_with("tremor: nothing was added: line {line_number}: ")
    and ended.stderr.contains("newline")
}

test "a long input may have a byte-order mark, CR LF and a long line" with scenarios {
  with_store(() => {
    lines = "\u{feff}time,value\r\n{"20,1\r\n".repeat(5000)}{" ".repeat(70_000)}21,2\n"
    expect output_of("add s", input: "{lines}22,3\n") == "added 5,002 readings\n"
    expect run_command("add s", input: "{lines}22\n")
      == failure("nothing was added: line 5003: expected TIME,VALUE")
    expect lacks_newline(run_command("add s", input: "{lines}22,4"), 5003)
    expect points_of("--from 20 --width 1 --height 1") == ["1,0,0,20,1", "1,0,0,22,3"]
  })
}

test "a last line with no newline refuses the input, unless it would be skipped" with scenarios {
  on_machine(() => {
    expect output_of("init post") == ""
    expect lacks_newline(run_command("add post", input: "1,12340\n2,12342\n3,12"), 3)
    expect output_of("chart post") == heading

    expect output_of("add post", input: "time,value\r\n1,12340\r\n2,12342\r\n3,12345\r\n  ")
      == "added 3 readings\n"
    write_file("fix.csv", "2,7\r\n4,12344\r")
    expect lacks_newline(run_command("add post fix.csv"), 2)
    expect lacks_newline(run_command("add post", input: "2,7\n2027-01-08T04:3"), 2)
    expect run_command("add post", input: "2\n3,12")
      == failure("nothing was added: line 1: expected TIME,VALUE")
    for input in ["time,value", ""] { expect output_of("add post", input) == "added 0 readings\n" }

    expect output_of("chart post --width 1 --height 6")
      == "{heading}1,0,5,1970-01-01T00:00:01Z,12340\n1,0,0,1970-01-01T00:00:03Z,12345\n"
  })
}

// One line of a feed, in any of the ways that it can be written.
data FeedLine { value: i32, is_rfc_3339: Bool, has_cr: Bool }
type Feed = List<FeedLine> where it.size <= 3

fn text_of(feed: Feed) -> Text {
  var text = "\u{feff}time,value\n"
  for at, line in feed {
    time = if line.is_rfc_3339 { "1970-01-01T00:00:{10 + at}Z" } else { "{10 + at}" }
    text.add("{time},{line.value}{if line.has_cr { "\r" } else { "" }}\n")
  }

  text
}

test "wherever an input is cut, add stores just its whole lines, or else nothing" (
  feed: Feed,
  is_file: Bool,
) with scenarios {
  set_time_limit(120s)
  whole = text_of(feed)
  readings = List.filled_by(feed.size, at => reading_at(10 + at, feed[at].value))
  on_machine(() => {
    _ = output_of("init s")
    var stored = 0
    for size in 0..=whole.size {
      input = whole.bytes[..size]
      write_file("in", input)
      ended = if is_file { run_command("add s in") } else { run_command("add s", input: input) }
      newlines = input.count(byte => byte == '\n')
      if ended.exit_code == 0 and newlines > 0 { stored = newlines - 1 }

      expect readings_in("s", "--verify") == as_lines(readings[..stored])

      is_whole = input.ends_with("\n")
        or ["", "\u{feff}", "\u{feff}time,value"].any(skipped => input == skipped.bytes)
      expect if is_whole { ended.exit_code == 0 } else { lacks_newline(ended, newlines + 1) }
    }
  })
}

// The bytes in all of a store's files.
fn room_of(store: Str) -> Int { io.list("./{store}").sum(entry => entry.stat.size) }

test "adding the same readings again takes no more room" with scenarios {
  on_machine(() => {
    write_file("in", List.filled_by(3000, n => "{n},{n % 1000}\n").join(""))
    _ = output_of("init post --max-late {each(1000, 65_536)}")
    _ = output_of("add post in")
    once = room_of("post")
    for _ in 0..2 {
      expect output_of("add post in") == "added 3,000 readings\n" and room_of("post") == once
    }
  })
}
