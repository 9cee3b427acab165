type Small = Int where 0 <= it < 9

fn drawn(width: Side, height: Side, from: (Int, Int), to: (Int, Int)) -> Bitmap {
  var bitmap = Bitmap.blank(width, height)
  bitmap.draw(Line {
    from: Pixel { column: from.0, row: from.1 },
    to: Pixel { column: to.0, row: to.1 },
  })

  bitmap
}

test "shallow, steep and empty lines" {
  expect drawn(6, 3, (0, 2), (5, 0)).to_pbm() == "P1\n6 3\n000011\n001100\n110000\n"
  expect drawn(2, 4, (0, 0), (1, 3)).to_pbm() == "P1\n2 4\n10\n10\n01\n01\n"
  expect drawn(3, 1, (1, 0), (1, 0)).to_pbm() == "P1\n3 1\n010\n"
}

test "a line has both its ends, and is the same in either direction" (
  from: (Small, Small),
  to: (Small, Small),
) {
  bitmap = drawn(9, 9, from, to)
  expect bitmap.rows[from.1][from.0] and bitmap.rows[to.1][to.0]
  expect bitmap == drawn(9, 9, to, from)
}

test "a long row is wrapped" {
  expect Bitmap.blank(72, 1).to_pbm() == "P1\n72 1\n{"0".repeat(70)}\n00\n"
}
