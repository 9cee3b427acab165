import random

type Small = Int where 0 <= it < 9

fn drawn(width: Side, height: Side, from: (Int, Int), to: (Int, Int)) -> Bitmap {
  var bitmap = Bitmap.blank(width, height)
  bitmap.draw(Line {
    from: Pixel { column: from.0, row: from.1 },
    to: Pixel { column: to.0, row: to.1 },
  })

  bitmap
}

test "shallow, steep and empty lines" {
  expect drawn(6, 3, (0, 2), (5, 0)).to_pbm() == "P1\n6 3\n000011\n001100\n110000\n"
  expect drawn(2, 4, (0, 0), (1, 3)).to_pbm() == "P1\n2 4\n10\n10\n01\n01\n"
  expect drawn(3, 1, (1, 0), (1, 0)).to_pbm() == "P1\n3 1\n010\n"
}

test "a line has both its ends, and is the same in either direction" (
  from: (Small, Small),
  to: (Small, Small),
) {
  bitmap = drawn(9, 9, from, to)
  expect [from, to].all(((column, row)) => bitmap.bands[0][column] & (u32(1) << row) != 0)
  expect bitmap == drawn(9, 9, to, from)
}

test "a long row is wrapped" {
  expect Bitmap.blank(72, 1).to_pbm() == "P1\n72 1\n{"0".repeat(70)}\n00\n"
}

// The plain way works out one pixel at a time.
fn plain_pbm(width: Side, height: Side, lines: [Line]) -> Text {
  var rows = List.filled(height, List.filled(width, "0"))
  for line in lines {
    Line { from, to } = line
    if line.is_steep() {
      for row in min(from.row, to.row)..=max(from.row, to.row) {
        rows[row][line.column_at(row)] = "1"
      }
    } else {
      for column in min(from.column, to.column)..=max(from.column, to.column) {
        rows[line.row_at(column)][column] = "1"
      }
    }
  }

  var pbm = "P1\n{width} {height}\n"
  for row in rows {
    for part in row.chunks(70) { pbm.add("{part.join("")}\n") }
  }

  pbm
}

test "lines across several bands give the plain way's file" (seed: u64) {
  var rng = random.new(seed), lines = List<Line>()
  (width, height) = (1 + rng.below(150), 1 + rng.below(100))
  var bitmap = Bitmap.blank(width, height)
  for reach in [0, 1, 1, 1, 1, 2, 150] {
    from = Pixel { column: rng.below(width), row: rng.below(height) }
    column = (from.column - reach + rng.below(2 * reach + 1)).clamp(0, width - 1)
    line = Line { from, to: Pixel { column, row: rng.below(height) } }
    bitmap.draw(line)
    lines.push(line)
  }

  expect bitmap.to_pbm() == plain_pbm(width, height, lines)
}
