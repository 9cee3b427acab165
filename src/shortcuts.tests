import random
import system { FakeEnv }

with Env = FakeEnv.new()

// Returns whether the shortcut was taken.
fn check_against_cli(words: [Str]) -> Bool {
  Env.arguments = words.map(word => "{word}")
  shortcut = read(Env.args()) else return false
  :chart(store, given) = options.read() else panic("it's a chart")
  expect store.text() == shortcut.store.display() and given.request() == shortcut.request
  expect given.bitmap?.text() == shortcut.bitmap?.display()
  expect not given.verify and not given.explain
  true
}

test "the usual command lines take the shortcut" {
  line = each(
    "chart s",
    "chart s --from 2027-01-08T04:30:00Z --to 1799382660.5 --max-gap 50ms --scale -0.37 --bitmap b",
    "chart s --exclude 5 9 --width 7 --exclude -3 -1 --height 2 --axis -1.5 2",
    "chart s --raw --width 7 --raw",
    "chart s --fill 7 --exclude 5 9 --fill -2147483648",
  )

  expect check_against_cli(line.words().list())
}

const names: List<Text> = [
  "--from", "--to", "--width", "--height", "--max-gap", "--scale", "--bitmap", "--exclude",
  "--axis", "--raw", "--fill", "--verify", "--", "other",
]

const values: List<Text> = [
  "0", "1", "007", "16385", "+2", "-1", "-.5", "-0.5", "1e3", "1_0", "2s", "-2s", "1d", "PT1S", "",
  "-", "--to", "--raw", "1970-01-01T00:00:05Z", "2147483648", "-2147483648", "-2147483649",
  "16.6667ms", "16.666000ms", "0.07500000000000001s", "1500ns", "-0.1us",
]

test "std/cli gives the same request for each option that takes the shortcut" {
  name = each(names)
  for first in values {
    _ = check_against_cli(["chart", "s", name, first])
    for second in values { _ = check_against_cli(["chart", "s", name, first, second]) }
  }
}

test "std/cli gives the same request for several options, even if they repeat" (seed: u64) {
  var rng = random.new(seed), words: List<Text> = ["chart", "s"]
  for _ in 0..1 + rng.below(4) {
    name = names[rng.below(11)]
    words.push(name)
    if name == "--raw" { continue }
    for _ in 0..(if name == "--exclude" or name == "--axis" { 2 } else { 1 }) {
      words.push(if name == "--max-gap" { "{rng.below(9)}s" } else { "{rng.below(9)}" })
    }
  }

  _ = check_against_cli(words.map(word => word[..]))
}
