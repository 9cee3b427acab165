// Reads the usual command line of `chart`, since std/cli is slow with hundreds of excluded periods.
// Anything else, including every mistake, is left to std/cli.
import system { Setting }
import ./axes { Limits, Number }
import ./bitmaps { Side }
import ./options
import ./requests { Request }
import ./syntax
import ./timelines { Period }

pub data Shortcut { store: Path, request: Request, bitmap: Path? }

// The words stay Settings, since a Path can't be made from other text.
pub fn read(words: [Setting]) -> Shortcut? {
  if words.size < 2 or words[0] != "chart" or not is_plain(words[1]) { return none }

  var request = Request {}, bitmap: Path? = none, at = 2
  while at < words.size {
    if words[at] == "--raw" {
      request.is_raw = true
      at += 1
      continue
    }

    value = try words.get(at + 1)
    match words[at] {
      "--exclude" => {
        (from, to) = (try syntax.parse_time(value), try syntax.parse_time(try words.get(at + 2)))
        if from >= to { return none }
        request.excluded.push(Period { from, to })
        at += 1
      }
      "--axis" => {
        (bottom, top) = (try Number.read(value), try Number.read(try words.get(at + 2)))
        if bottom >= top { return none }
        request.limits = Limits { bottom, top }
        at += 1
      }
      "--from" => request.from = try syntax.parse_time(value)
      "--to" => request.to = try syntax.parse_time(value)
      "--width" => request.width = try Side.of(try value.parse_digits(10))
      "--height" => request.height = try Side.of(try value.parse_digits(10))
      "--fill" => request.fill = try i32.of(try value.to_int())
      "--scale" => request.factor = try Number.read(value)
      "--max-gap" if is_plain(value) => request.max_gap = try options.read_gap(value)
      "--bitmap" if is_plain(value) => bitmap = "{value}"
      else => return none
    }

    at += 2
  }

  if (request.from, request.to) is (some(from), some(to)) and from >= to { return none }
  Shortcut { store: "{words[1]}", request, bitmap }
}

// Whether a word can't be mistaken for an option.
fn is_plain(word: Str) -> Bool { not word.is_empty() and not word.starts_with("-") }
