// The station log, and the charts that follow it.
import server/scenarios { run_command, write_file }
import ../main { Change, failure, on_machine, output_of, points_of, with_stale_store, with_store }
import ./store_files { copy_by_links, snapshot_of }

const first_amendment = "log post --exclude 10 12 --calibrate 5 3 0 --calibrate 1 0.50 100"
  + " --max-gap 2500ms --exclude 9 10 --calibrate 1970-01-01T00:00:05Z -0.125 -40"

const second_amendment = "log post --calibrate 5 -0.000000001 0 --exclude 10 10.5 --uncalibrate 5"
  + " --include 9.5 11.5 --uncalibrate 1"

test "the log is amended and printed, and what takes things out of it acts first" with scenarios {
  on_machine(() => {
    expect output_of("init post") == "" and output_of("log post") == ""
    first = """
      --max-gap 2.5s
      --calibrate 1970-01-01T00:00:01Z 0.5 100
      --calibrate 1970-01-01T00:00:05Z -0.125 -40
      --exclude 1970-01-01T00:00:09Z 1970-01-01T00:00:12Z

      """
    expect output_of(first_amendment) == first
    expect run_command("log post --exclude 0 3 --uncalibrate 2")
      == failure("the log has no calibration that starts at 1970-01-01T00:00:02Z")
    expect output_of("log post") == first

    expect output_of(second_amendment) == """
      --max-gap 2.5s
      --calibrate 1970-01-01T00:00:05Z -0.000000001 0
      --exclude 1970-01-01T00:00:09Z 1970-01-01T00:00:09.5Z
      --exclude 1970-01-01T00:00:10Z 1970-01-01T00:00:10.5Z
      --exclude 1970-01-01T00:00:11.5Z 1970-01-01T00:00:12Z

      """
    expect output_of("log post --max-gap 1m --no-max-gap --uncalibrate 5 --include 0 20")
      == "--max-gap 60s\n"
    expect output_of("log post --no-max-gap") == ""
  })
}

test "a chart follows the log, whether that or the readings came first" with scenarios {
  on_machine(() => {
    _ = output_of("init post --block-size 2 --fanout 2")
    write_file(
      "in",
      "0,7\n1,110\n2,140\n3,80\n4,120\n5,-48\n6,-440\n7,360\n8,-120\n9,9000\n"
        + "10,-9000\n11,-80\n12,-56\n15,-200\n",
    )
    (first, second) = each((first_amendment, "add post in"), ("add post in", first_amendment))
    for command in [first, second] { _ = output_of(command) }
    expect output_of("chart post --from 0 --to 16 --width 2 --height 11 --verify") == """
      stroke,column,row,time,value
      1,0,4,1970-01-01T00:00:00Z,7
      1,0,5,1970-01-01T00:00:01Z,5
      1,0,3,1970-01-01T00:00:02Z,20
      1,0,6,1970-01-01T00:00:03Z,-10
      1,0,4,1970-01-01T00:00:04Z,10
      1,0,5,1970-01-01T00:00:05Z,1
      1,0,0,1970-01-01T00:00:06Z,50
      1,0,10,1970-01-01T00:00:07Z,-50
      1,1,4,1970-01-01T00:00:08Z,10
      2,1,5,1970-01-01T00:00:12Z,2
      3,1,3,1970-01-01T00:00:15Z,20

      """

    _ = output_of(second_amendment)
    command = "chart post --from 4 --to 16 --width 1 --height 5 --max-gap 3s --exclude 7 8"
      + " --scale -0.000000003"
    expect output_of("{command} --verify") == """
      stroke,column,row,time,value
      1,0,4,1970-01-01T00:00:04Z,-0.00000036
      1,0,0,1970-01-01T00:00:05Z,-0.000000000000000144
      1,0,0,1970-01-01T00:00:06Z,-0.00000000000000132
      2,0,0,1970-01-01T00:00:08Z,-0.00000000000000036
      3,0,0,1970-01-01T00:00:11Z,-0.00000000000000024
      4,0,0,1970-01-01T00:00:12Z,-0.000000000000000168
      4,0,0,1970-01-01T00:00:15Z,-0.0000000000000006

      """
    expect run_command("{command} --explain").stderr
      .contains("axis: -0.00000036 to -0.000000000000000144\n")

    expect output_of("chart post --raw --width 1 --height 5 --scale 2") == """
      stroke,column,row,time,value
      1,0,2,1970-01-01T00:00:00Z,14
      1,0,0,1970-01-01T00:00:09Z,18000
      1,0,4,1970-01-01T00:00:10Z,-18000
      1,0,2,1970-01-01T00:00:15Z,-400

      """
  })
}

test "the largest value is printed in full, and drawn at the edge of a given axis" with scenarios {
  with_store(() => {
    _ = output_of("add s", input: "20,2147483647\n")
    _ = output_of("log s --calibrate 20 -9223372036.854775808 -2147483648")
    expect points_of("--from 8 --width 1 --height 3 --scale -9223372036.854775808 --axis -1 1")
      == ["1,0,1,08,0", "1,0,0,20,365375409247655137820686592313.22710305604108288"]
  })
}

test "a chart adds its periods to the log's, and overrides its gap limit or ignores it all"
    with scenarios {
  with_store(() => {
    _ = output_of("add s", input: "30,1\n")
    options = "--from 1 --width 1 --height 3 --explain"
    given = [
      "--exclude 3 5 --exclude 5 7 --max-gap 10s",
      "--exclude 3 5 --max-gap 30s",
      "--exclude 5 7",
    ].map(more => run_command("chart s {options} {more}"))

    _ = output_of("log s --exclude 3 5 --max-gap 10s")
    expect given == ["--exclude 5 7", "--max-gap 30s", "--raw --exclude 5 7"].map(
      more => run_command("chart s {options} {more} --verify")
    )
  })
}

test "the default window has the readings that the log excludes" with scenarios {
  with_store(() => {
    _ = output_of("log s --exclude 0 4 --exclude 5 9")
    expect points_of("--width 3 --height 1") == ["1,1,0,04,0"]
  })
}

test "an amendment that makes no sense is refused, and changes nothing" with scenarios {
  with_store(() => {
    before = snapshot_of("s")
    for arguments in [
      "--calibrate 1 0 0",
      "--calibrate 1 -0.0 0",
      "--calibrate 1 0.0000000001 0",
      "--calibrate 1 9223372037 0",
      "--calibrate 1 1 2147483648",
      "--calibrate 1 1 0.5",
      "--calibrate 1 1",
      "--calibrate noon 1 0",
      "--uncalibrate 0.0000001",
      "--exclude 5 5",
      "--include 5 4",
      "--max-gap=-1s",
      "--raw",
    ] {
      ended = run_command("log s --exclude 1 2 {arguments}")
      expect ended.exit_code == 2 and ended.stdout == ""
    }

    expect run_command("log s --calibrate 1 1 0 --uncalibrate 1").exit_code == 1
    expect snapshot_of("s") == before
  })
}

test "a printed log gives another store the same one, even at the limits" with scenarios {
  with_store(() => {
    printed = """
      --max-gap 1152921504606.846976s
      --calibrate 0000-01-01T00:00:00Z -9223372036.854775808 -2147483648
      --calibrate 9999-12-31T23:59:59.999999Z 9223372036.854775807 2147483647
      --exclude 0000-01-01T00:00:00Z 1969-12-31T23:59:59.999999Z
      --exclude 1970-01-01T00:00:00Z 9999-12-31T23:59:59.999999Z

      """
    expect output_of("log s {printed.lines().join(" ")}") == printed
      and output_of("log s") == printed
  })
}

test "no other command changes the log, and the log doesn't change what info says" with scenarios {
  change = each(Change.all)
  with_stale_store(() => {
    before = output_of("info s")
    printed = output_of(Change.log.on("s"))
    expect output_of("info s") == before
    if each(false, true) { copy_by_links("s", "backup") }
    _ = output_of(change.on("s"))
    expect output_of("log s") == printed
  })
}
