// A chart's points, its options and its bitmap's file.
import file_details
import server/scenarios { CommandResult, read_file, run_command }
import ../main { failure, heading, on_machine, output_of, points_of, with_store }
import ./store_files { snapshot_of }

test "a chart has each column's first, last, lowest and highest readings" with scenarios {
  with_store(() => {
    expect points_of("--width 2 --height 6 --bitmap out")
      == ["1,0,5,00,0", "1,0,0,03,9", "1,0,5,04,0", "1,1,5,05,-1", "1,1,4,07,1", "1,1,5,08,0"]
    expect read_file("out") == "P1\n2 6\n10\n10\n10\n10\n11\n11\n"
  })
}

test "a negative scale turns the spike down" with scenarios {
  with_store(() => {
    expect points_of("--width 1 --height 11 --scale -0.5")
      == ["1,0,1,00,0", "1,0,10,03,-4.5", "1,0,0,05,0.5", "1,0,1,08,0"]
  })
}

test "a spike beyond the axis is drawn at the edge, and keeps its value" with scenarios {
  with_store(() => {
    expect points_of("--width 1 --height 5 --axis -2 2")
      == ["1,0,2,00,0", "1,0,0,03,9", "1,0,3,05,-1", "1,0,2,08,0"]
  })
}

test "an excluded period or a gap starts a new stroke" with scenarios {
  with_store(() => {
    _ = output_of("add s", input: "30,1\n")
    expect points_of("--from 1 --width 1 --height 3 --exclude 3 7 --max-gap 10s")
      == ["1,0,0,01,1", "1,0,2,02,0", "2,0,0,07,1", "2,0,2,08,0", "3,0,0,30,1"]
  })
}

test "late readings show at once, and the plan says which summaries were stale" with scenarios {
  with_store(() => {
    _ = output_of("add s late")
    expect points_of("--width 1 --height 1")
      == ["1,0,0,00,0", "1,0,0,03,2", "1,0,0,05.5,-9", "1,0,0,08,0"]
    expect run_command("chart s --width 1 --to 10 --explain").stderr == """
      time: 1970-01-01T00:00:00Z to 1970-01-01T00:00:10Z
      axis: -9 to 2
      summaries used: 3, for 6 readings
      readings used one by one: 4
      blocks read: 4, of which 4 stale

      """
  })
}

test "a chart with no readings is blank" with scenarios {
  with_store(() => {
    _ = output_of("init empty")
    for arguments in ["empty", "s --from 9", "s --to 0", "s --exclude -1 9"] {
      expect output_of("chart {arguments} --width 2 --height 1 --bitmap out") == heading
      expect read_file("out") == "P1\n2 1\n00\n"
    }
  })
}

test "a request that makes no sense is refused" with scenarios {
  with_store(() => {
    for arguments in [
      "--from 5 --to 5", "--exclude 5 4", "--axis 1 1", "--width 0", "--to noon", "--max-gap=-1s",
      "--scale 1e-10",
    ] {
      expect run_command("chart s {arguments}").exit_code == 2
    }

    expect run_command("chart s --bitmap s/manifest")
      == failure("the bitmap can't be saved inside the store")
  })
}

test "a gap limit has to be in whole microseconds, whatever the other options are" with scenarios {
  with_store(() => {
    for command in [
      "chart s --max-gap LIMIT",
      "chart s --max-gap LIMIT --verify",
      "chart --max-gap LIMIT s",
      "chart s --max-gap=LIMIT",
      "log s --max-gap LIMIT",
    ] {
      for limit in [
        "16.6667ms",
        "0.07500000000000001s",
        "1.{"0".repeat(40)}1s",
        "1500ns",
        "0.00000001m",
        "PT0.0000001S",
      ] {
        expect run_command(command.replace("LIMIT", limit)) == CommandResult {
          exit_code: 2,
          stderr: "tremor: --max-gap has to be a length of time in whole microseconds, such as 50ms"
            + " (see --help)\n",
        }
      }

      for limit in ["16.666000ms", "1.{"0".repeat(40)}s", "1000ns", "0.0000001m"] {
        _ = output_of(command.replace("LIMIT", limit))
      }
    }

    _ = output_of("add s", input: "10,1\n10.016667,2\n10.033333,3\n")
    expect points_of("--from 10 --width 1 --height 3 --max-gap 16.666000ms --fill x --fill 9")
      == ["1,0,2,10,1", "2,0,1,10.016667,2", "2,0,0,10.033333,3"]
  })
}

test "fill values are left out of one chart, along with the log and the other options"
    with scenarios {
  on_machine(() => {
    _ = output_of("init post")
    input = "0,10\n1,40\n2,-2147483648\n3,-2147483648\n4,-20\n5,0\n6,30\n7,-2147483648\n"
    expect output_of("add post", input: input) == "added 8 readings\n"
    verify = each("", " --verify")
    expect output_of("chart post --width 8 --height 7 --fill -2147483648{verify}") == """
      stroke,column,row,time,value
      1,0,3,1970-01-01T00:00:00Z,10
      1,1,0,1970-01-01T00:00:01Z,40
      2,4,6,1970-01-01T00:00:04Z,-20
      2,5,4,1970-01-01T00:00:05Z,0
      2,6,1,1970-01-01T00:00:06Z,30

      """

    expect output_of("chart post --from 2 --to 4 --fill -2147483648{verify}") == heading
    expect output_of("log post --calibrate 4 2 30 --exclude 0 1") == """
      --calibrate 1970-01-01T00:00:04Z 2 30
      --exclude 1970-01-01T00:00:00Z 1970-01-01T00:00:01Z

      """

    twice = "chart post --from 4 --to 7 --width 3 --height 5 --fill 30 --fill 0"
    expect output_of(twice + verify) == """
      stroke,column,row,time,value
      1,0,4,1970-01-01T00:00:04Z,-100
      2,2,0,1970-01-01T00:00:06Z,0

      """

    raw = "chart post --width 8 --height 7 --raw --scale -0.5 --exclude 1 2 --fill -2147483648"
    expect output_of(raw + verify) == """
      stroke,column,row,time,value
      1,0,4,1970-01-01T00:00:00Z,-5
      2,4,0,1970-01-01T00:00:04Z,10
      2,5,2,1970-01-01T00:00:05Z,0
      2,6,6,1970-01-01T00:00:06Z,-15

      """
  })
}

test "a window of fill values is blank, and the store stays the same" with scenarios {
  with_store(() => {
    _ = output_of("add s", input: "9,0\n10,0\n11,0\n12,0\n")
    before = snapshot_of("s")
    ended =
      run_command("chart s --from 8 --width 2 --height 1 --explain --verify --fill 0 --bitmap out")
    expect ended.exit_code == 0 and ended.stdout == heading
    expect ended.stderr == """
      time: 1970-01-01T00:00:08Z to 1970-01-01T00:00:12.000001Z
      axis: 0 to 0
      summaries used: 0, for 0 readings
      readings used one by one: 0
      blocks read: 2, of which 0 stale

      """

    expect read_file("out") == "P1\n2 1\n00\n" and snapshot_of("s") == before
  })
}

test "a fill value that isn't a whole number of 32 bits is refused" with scenarios {
  with_store(() => {
    for count in [
      "2147483648", "-2147483649", "1.5", "1.0", "1e3", "0x10", "none", "", "1 --fill x",
    ] {
      ended = run_command("chart s --fill {count}")
      expect ended.exit_code == 2 and ended.stdout == "" and ended.stderr.contains("--fill")
    }

    expect points_of("--fill 2147483647") == points_of("")
    expect points_of("--fill x --fill 9") == points_of("--fill 9")
  })
}

test "no link gets a bitmap into the store, even if it leads to nothing yet" with scenarios {
  with_store(() => {
    (target, bitmap): (Path, Text) =
      each(("s/manifest", "link"), ("s", "link/out"), ("s/blocks.2", "link"), ("s/out", "chain"))
    file_details.make_symlink(target, "link")
    file_details.make_symlink("link", "chain")
    expect run_command("chart s --bitmap {bitmap}")
      == failure("the bitmap can't be saved inside the store")
  })
}

test "a bitmap replaces none of another store's files, by name or through a link" with scenarios {
  with_store(() => {
    _ = output_of("init other")
    before = snapshot_of("s")
    (target, name): (Path, Text) = each(("s/manifest", "manifest"), ("s/blocks.1", "blocks.1"))
    file_details.make_symlink(target, "soft")
    file_details.make_hard_link(target, "hard")
    for bitmap in ["s/{name}", "soft"] {
      expect run_command("chart other --bitmap {bitmap}")
        == failure("the bitmap can't replace a store's file")
    }

    // These are harmless, and the last replaces a bitmap.
    for bitmap in ["hard", "{name}", "{name}"] {
      _ = output_of("chart other --width 1 --height 1 --bitmap {bitmap}")
    }

    expect snapshot_of("s") == before
  })
}
