// Stores that earlier versions of the program saved.
import server/scenarios { write_file }
import ../main { Change, on_machine, output_of, readings_in, with_stale_store }

// The first version of the program wrote these files, for the store that `with_stale_store` makes.
const first_format = embed "first_format/"

test "a store in the first format acts like a new one" with scenarios {
  with_stale_store(() => {
    _ = output_of("init old")
    for (name, saved) in first_format { write_file("old/{name}", saved) }
    for change in [Change.init, :add_more, :add_late, :refresh, :compact] {
      outputs = ["old", "s"].map(store => {
        commands: List<Text> = [
          "info {store}",
          "chart {store} --verify",
          "chart {store} --width 2",
          change.on(store),
        ]
        commands.map(command => output_of(command))
      })

      expect outputs[0] == outputs[1]
    }

    expect output_of("chart old --verify") == output_of("chart s")
  })
}

// A round trip can't see a change to both the writing and the reading. This store has a parent,
// values of each width, steady and unsteady times, late readings and a recent one.
const second_format = embed "second_format/"

test "a store in the second format, from before the log, still gives its readings" with scenarios {
  on_machine(() => {
    for (name, saved) in second_format { write_file("s/{name}", saved) }
    expect output_of("log s") == ""
    expect readings_in("s", "--verify --width 1000 --height 300") == """
      1969-12-31T23:59:59Z,7
      1970-01-01T00:00:00Z,0
      1970-01-01T00:00:01Z,1
      1970-01-01T00:00:02Z,0
      1970-01-01T00:00:03Z,2
      1970-01-01T00:00:04Z,-300
      1970-01-01T00:00:04.5Z,300
      1970-01-01T00:00:05Z,0
      1970-01-01T00:00:07.000001Z,1
      1970-01-01T00:00:08Z,-2147483648
      1970-01-01T00:00:10Z,2147483647
      1970-01-01T00:00:12Z,0
      1970-01-01T00:00:14Z,5
      1970-01-01T00:00:15Z,1

      """
  })
}
