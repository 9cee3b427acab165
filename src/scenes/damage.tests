// Damaged manifests and blocks.
import io
import time { Timestamp }
import server/scenarios {
  CommandResult, read_file, read_file_bytes, remove_file, run_command, write_file,
}
import ../blocks { Block, BlockFile }
import ../main {
  Change, as_lines, failure, heading, on_machine, output_of, readings_in, with_stale_store,
  with_store,
}
import ../model { Arrival, Batch, Model }
import ../series { Reading }
import ../stores { Store }
import ./store_files { copy_by_links, make_twin }

test "a damaged manifest is reported, and isn't replaced" with scenarios {
  with_store(() => {
    var manifest = read_file_bytes("s/manifest") else panic("the store has a manifest")
    manifest[manifest.size - 1] ^= 1
    write_file("s/manifest", manifest)
    for command in ["info s", "add s more", "init s", "log s", "log s --no-max-gap"] {
      expect run_command(command) == failure(`"s/manifest" is damaged`)
    }

    write_file("s/manifest", "")
    expect run_command("info s") == failure(`"s/manifest" is damaged`)

    remove_file("s/manifest")
    expect run_command("init s") == failure(`"s" is damaged`)
  })
}

test "damaged or missing blocks are reported, and no bitmap is saved" with scenarios {
  with_store(() => {
    var saved = read_file_bytes("s/blocks.1") else panic("the store has its first file")
    saved[5] ^= 1
    write_file("s/blocks.1", saved)
    ended = run_command("chart s --bitmap out")
    message =
      `"s/blocks.1" is damaged, in the block from 1970-01-01T00:00:00Z through 1970-01-01T00:00:01Z`
    expect ended == CommandResult { ..failure(message), stdout: heading }
    expect read_file("out") is none
    expect run_command("compact s") == failure(message)
    expect read_file_bytes("s/blocks.1") == saved

    remove_file("s/blocks.1")
    for command in ["chart s", "add s more"] {
      expect run_command(command) == failure(`"s/blocks.1": no such file or folder`)
    }
  })
}

// These blocks, and all that are below them.
fn with_descendants(file: BlockFile, tops: [Block]) -> List<Block> {
  var found = List<Block>()
  for block in tops {
    found.push(block)
    if file.read(block) is :children(children) { found.append(with_descendants(file, children)) }
  }

  found
}

fn Block.times(self) -> Text {
  "{Timestamp.of(@summary.first.time)} through {Timestamp.of(@summary.last.time)}"
}

// The message for damage to a byte of this store's blocks, which have all been written just once.
fn damage_at(store: Store, offset: Int) -> Text {
  block = with_descendants(store.file, store.pyramid.roots())
      .first_where(it => 0 <= offset - it.place.offset < it.place.size)
    else panic("a block has it")
  "\"s/blocks.1\" is damaged, in the block from {block.times()}"
}

test "whichever byte is damaged, a chart is either right or refused, and --verify refuses it"
    with scenarios {
  set_time_limit(120s)
  with_stale_store(() => {
    if each(false, true) { _ = output_of(Change.log.on("s")) }
    right = run_command("chart s --width 2")
    for name in ["s/manifest", "s/blocks.1"] {
      saved = read_file_bytes(name) else panic("the store has both files")
      sound = stores.open("s")
      messages = List.filled_by(saved.size, at => {
        failure(
          if name == "s/manifest" { "\"{name}\" is damaged" } else { damage_at(sound, at) }
        ).stderr
      })

      for at, message in messages {
        var damaged = copy saved
        damaged[at] ^= 0x10
        write_file(name, damaged)
        ended = run_command("chart s --width 2")
        expect ended == right or (ended.exit_code == 1 and ended.stderr == message)
        ended_verified = run_command("chart s --width 2 --verify")
        expect ended_verified.exit_code == 1 and ended_verified.stderr == message
      }

      write_file(name, saved)
    }
  })
}

test "a damaged block stops a linked store's feed no more than a plain one's, and stays reported"
    with scenarios {
  with_store(() => {
    var saved = io.read("s/blocks.1")
    offset = each(5, saved.size - 1)
    message = damage_at(stores.open("s"), offset).replace("blocks.1", "blocks.2")
    saved[offset] ^= 1
    write_file("s/blocks.1", saved)
    make_twin("s", "s")
    copy_by_links("s", "backup")
    expect run_command("add s more") == CommandResult {
      exit_code: 0,
      stdout: output_of("add twin-s more"),
      stderr: "tremor: {message}, so any late readings in it stay late\n",
    }

    expect output_of("info s") == output_of("info twin-s")
    expect output_of("chart s --from 8") == output_of("chart twin-s --from 8")
    expect run_command("chart s --verify").stderr == failure(message).stderr
    expect io.read("backup/blocks.1") == saved
  })
}

test "init and refresh say nothing of a damaged block that they only copy" with scenarios {
  with_store(() => {
    var saved = io.read("s/blocks.1")
    saved[5] ^= 1
    write_file("s/blocks.1", saved)
    copy_by_links("s", "backup")
    expect output_of(each("init s", "refresh s")) == "" and io.read("s/blocks.2") == saved
  })
}

fn says_damaged(ended: CommandResult, exit_code: Int, stdout: Str) -> Bool {
  ended.exit_code == exit_code and ended.stdout == stdout and ended.stderr.contains("is damaged")
}

test "late readings in a damaged block stay late, and don't refuse their add" with scenarios {
  on_machine(() => {
    _ = output_of("init post --block-size 4 --max-late 1")
    _ = output_of("add post", input: "0,1\n1,2\n2,3\n3,4\n")
    write_file("post/blocks.1", "X".repeat(1024))
    input = "0.5,9\n2.5,9\n10,1\n10.016667,2\n10.033333,3\n"
    expect says_damaged(run_command("add post", input: input), 0, "added 5 readings\n")

    refresh = run_command("refresh post")
    expect says_damaged(refresh, 1, "") and refresh.stderr.contains("1970-01-01T00:00:03Z")
    expect output_of("info post") == """
      first: 1970-01-01T00:00:00Z
      last: 1970-01-01T00:00:10.033333Z
      readings in blocks: 4
      recent readings: 3
      late readings: 2
      levels: 1

      """
  })
}

// Damages some blocks of `s`, or mends them if it did so before.
fn flip_bits_of(chosen: [Block]) {
  name = io.list_names("s")[0]
  var saved = io.read("s/{name}")
  for block in chosen { saved[block.place.offset] ^= 0x40 }
  write_file("s/{name}", saved)
}

fn Block.has(self, reading: Reading) -> Bool {
  @summary.first.time <= reading.time <= @summary.last.time
}

fn Block.is_named_in(self, message: Str) -> Bool { message.contains(@times()) }

type Batches = List<Batch> where it.size <= 4
type Picks = List<u8> where 1 <= it.size <= 3

test "whichever blocks are damaged, add keeps every reading, and builds in all that miss them" (
  earlier: Batches,
  picks: Picks,
  later: Batches,
  is_linked: Bool,
) with scenarios {
  set_time_limit(120s)
  on_machine(() => {
    var model = Model {}
    _ = output_of("init s --block-size 2 --fanout 2 --max-late 0")
    _ = output_of("add s", as_lines(model.add(:scattered(List.filled_by(8, n => Arrival {
      second: 5 + 7 * n,
      value: 0,
    })))))

    for batch in earlier { _ = output_of("add s", as_lines(model.add(batch))) }
    sound = stores.open("s")
    all_blocks = with_descendants(sound.file, sound.pyramid.roots())
    damaged = Set.of(picks.map(pick => pick % all_blocks.size)).map(at => all_blocks[at])
    flip_bits_of(damaged)
    if is_linked { copy_by_links("s", "backup") }

    for batch in later {
      readings = model.add(batch)
      ended = run_command("add s", input: as_lines(readings))
      expect ended.exit_code == 0
      expect ended.stdout == "added {readings.size.with_noun("reading", "readings")}\n"
      for line in ended.stderr.lines() { expect damaged.any(block => block.is_named_in(line)) }
      for reading in readings {
        around = damaged.filter(block => block.has(reading))
        expect around.is_empty() or around.any(block => block.is_named_in(ended.stderr))
      }
    }

    late = stores.open("s").pyramid.late.all()
    expect late.all(reading => damaged.any(block => block.has(reading)))
    needing: List<Text> = ["compact s", "chart s --verify", "chart s --max-gap 0s"]
    for command in needing + if late.is_empty() { [] } else { ["refresh s"] } {
      ended = run_command(command)
      expect ended.exit_code == 1 and damaged.any(block => block.is_named_in(ended.stderr))
    }

    exclusions = damaged.map(block => {
      "--exclude {Timestamp.of(block.summary.first.time)} {Timestamp.of(block.summary.last.time + 1us)}"
    })

    expect readings_in("s", exclusions.join(" "))
      == as_lines(model.readings().filter(reading => not damaged.any(block => block.has(reading))))

    flip_bits_of(damaged)
    expect readings_in("s", "--verify") == as_lines(model.readings())
    _ = output_of("refresh s")
    expect readings_in("s", "--verify") == as_lines(model.readings())
  })
}
