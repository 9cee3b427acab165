// Commands that run at the same time, the turns that changes take, and stores that are moved.
import io
import tasks
import server/scenarios { CommandResult, HostProcess, check_concurrent, run_command, start_command }
import ../main {
  Change, interrupt_everywhere, on_machine, output_of, points_of, reads_of, state_commands,
  with_stale_store, with_store,
}
import ./store_files { copy_by_links, is_like_twin, make_twin, remove_store }

test "two changes at once act as if one ran after the other" with scenarios {
  (first, second) = (each(Change.all), each(Change.all))
  with_stale_store(() => check_concurrent(first.on("s"), second.on("s"), reads: state_commands))
}

test "two amendments at once take turns, even if one removes the other's calibration"
    with scenarios {
  other = each("log s --calibrate 4 5 0 --include 0 9 --exclude 7 8", "log s --uncalibrate 4")
  with_store(() => check_concurrent(Change.log.on("s"), other, reads: state_commands))
}

test "a chart shows the store from before a change or after it" with scenarios {
  change = each(Change.all)
  with_stale_store(() => {
    (first, second) = each(("chart s", change.on("s")), (change.on("s"), "chart s"))
    check_concurrent(first, second, reads: state_commands)
  })
}

test "printing the log doesn't wait for an add, but changing it does" with scenarios {
  with_store(() => {
    feed = start_command("add s")
    feed.type_text("20,1\n")
    _ = tasks.sleep(1s)
    amending = start_command("log s --max-gap 1s")
    _ = tasks.sleep(1s)
    expect output_of("log s") == "" and amending.exit_code() is none
    feed.close_input()

    expect feed.wait_for_exit(1s) == 0 and amending.wait_for_exit(1s) == 0
    expect output_of("log s") == "--max-gap 1s\n"
    expect output_of("info s").contains("last: 1970-01-01T00:00:20Z")
  })
}

// Starts a batch of a live feed, which lasts until its input is closed.
fn start_batch(store: Str, second: Int) -> HostProcess {
  batch = start_command("add {store}")
  batch.type_text("{second},1\n")
  batch
}

test "a change waits for a feed's current batch, and not for the next" with scenarios {
  with_store(() => {
    current = start_batch("s", 20)
    _ = tasks.sleep(1s)
    waiting = start_command("add s", piped_input: "5,5\n".bytes)
    _ = tasks.sleep(15s)
    current.close_input()
    expect current.wait_for_exit(1s) == 0
    next = start_batch("s", 21)

    expect waiting.wait_for_exit(1s) == 0 and waiting.stdout() == "added 1 reading\n"
    expect waiting.stderr() == ""
    next.close_input()
    expect next.wait_for_exit(1s) == 0
  })
}

// A change that starts this many milliseconds after the one before, and may be killed as it waits.
data Waiter { change: Change, delay: Delay, is_killed: Bool }
type Delay = Int where 1 <= it <= 12_000
type Waiters = List<Waiter> where it.size <= 5

test "whatever changes are waiting, they all go before the next batch, and hold up nothing else" (
  waiters: Waiters,
) with scenarios {
  set_time_limit(120s)
  with_stale_store(() => {
    make_twin("s", "s")
    current = start_batch("s", 20)
    _ = tasks.sleep(1s)
    started = waiters.map(waiter => {
      process = start_command(waiter.change.on("s"))
      _ = tasks.sleep(waiter.delay * 1ms)
      process
    })

    _ = tasks.sleep(1s)
    copy_by_links("s", "backup")
    for command in ["chart s", "log s", "info s", "add backup more"] { _ = output_of(command) }
    for at, process in started {
      expect process.exit_code() is none
      if waiters[at].is_killed { process.signal(:kill) }
    }

    current.close_input()
    expect current.wait_for_exit(1s) == 0
    _ = output_of("add twin-s", input: "20,1\n")
    next = start_batch("s", 21)
    for at, process in started {
      if waiters[at].is_killed { continue }
      expect process.wait_for_exit(1s) == 0 and process.stderr() == ""
      expect process.stdout() == output_of(waiters[at].change.on("twin-s"))
    }

    expect is_like_twin("s")
    next.close_input()
    expect next.wait_for_exit(1s) == 0
  })
}

test "changes that wait for another program's flock then go in the order that they came"
    with scenarios {
  with_store(() => {
    lock = io.lock("s/")
    started = List.filled_by(6, n => {
      process = start_command("log s --exclude {n} {n + 1}")
      _ = tasks.sleep(3s)
      process
    })

    expect output_of("log s") == ""
    _ = take lock
    for n, process in started {
      expect process.wait_for_exit(1s) == 0 and process.stderr() == ""
      expect process.stdout() == "--exclude 1970-01-01T00:00:00Z 1970-01-01T00:00:0{n + 1}Z\n"
    }
  })
}

test "an add that's waiting for its input stays with its store, though a new one takes the name"
    with scenarios {
  with_store(() => {
    feed = start_command("add s")
    feed.type_text("20,1\n")
    _ = tasks.sleep(1s)
    expect feed.exit_code() is none
    io.rename("s", "archive")
    _ = output_of("init s")
    _ = output_of("add s", input: "30,5\n")
    feed.close_input()

    expect feed.wait_for_exit(1s) == 0
    expect points_of("--width 1 --height 1") == ["1,0,0,30,5"]
    expect output_of("info archive").contains("last: 1970-01-01T00:00:20Z")
  })
}

// Gives the name `s` to another store.
fn swap_stores() {
  io.rename("s", "archive")
  io.rename("next", "s")
}

fn make_stores_to_swap() {
  for name in ["s", "next", "archive"] { remove_store(name) }
  for command in [
    "init s --block-size 2",
    "add s quiet",
    "add s late",
    "init next --block-size 3",
    "add next more",
  ] {
    _ = output_of(command)
  }
}

// A command's result, and then what each store has after the swap.
fn outcome_of_swap(ended: CommandResult) -> List<CommandResult> {
  [ended] + reads_of(["s", "archive"]).map(command => run_command(command))
}

test "whenever a store is swapped for another, a command acts on just one of them" with scenarios {
  set_time_limit(120s)
  command = each(Change.all.map(change => change.on("s")) + ["chart s"])
  on_machine(() => {
    allowed = [true, false].map(swaps_first => {
      make_stores_to_swap()
      if swaps_first { swap_stores() }
      ended = run_command(command)
      if not swaps_first { swap_stores() }
      outcome_of_swap(ended)
    })

    interrupt_everywhere(make_stores_to_swap, command, swap_stores, (ended, _) => {
      expect allowed.has(outcome_of_swap(ended))
    })
  })
}
