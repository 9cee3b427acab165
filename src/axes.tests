fn axis_to_ten(factor: Number) -> Axis {
  Axis { factor, edges: :given(Limits { bottom: -10, top: 10 }), height: 5 }
}

test "a value goes to the nearest row, or to the edge if it's beyond the limits" {
  counts: List<i32> = [99, 10, 8, 7, 0, -10, -99]
  expect counts.map(count => axis_to_ten(1).row_of(whole(count))) == [0, 0, 0, 1, 2, 4, 4]
  expect counts.map(count => axis_to_ten(-0.5).row_of(whole(count))) == [4, 3, 3, 3, 2, 1, 0]
}

test "a value whose product doesn't fit in an i128 goes to the edge" {
  values: List<Value> = [1 << 95, 0, -(1 << 95)]
  expect values.map(value => axis_to_ten(9_000_000_000).row_of(value)) == [0, 2, 4]
  expect values.map(value => axis_to_ten(-9_000_000_000).row_of(value)) == [4, 2, 0]
}

test "a flat signal is drawn in the middle" {
  (factor, lowest): (Number, i32) = each((0, 1), (3, 7))
  edges = Edges.fitted(Extent.between(whole(lowest), whole(7)))
  expect Axis { factor, edges, height: 5 }.row_of(whole(7)) == 2
}

test "a negative factor swaps the lowest and the highest" {
  edges = Edges.fitted(Extent.between(whole(-4), whole(9)))
  (bottom, top) = Axis { factor: -0.5, edges, height: 5 }.ends()
  expect (format(bottom), format(top)) == ("-4.5", "2")
}

test "the smallest and the largest products are exact" {
  lowest = Number.units(Int.min_value())
  expect format(Scaled { value: 0, factor: -1 }) == "0"
  expect format(Scaled { value: whole(10), factor: 10 }) == "100"
  expect format(Scaled { value: whole(-1), factor: 0.000_000_001 }) == "-0.000000001"
  expect format(Scaled { value: -1, factor: 0.000_000_001 }) == "-0.000000000000000001"
  expect format(Scaled { value: whole(i32.min_value()), factor: lowest })
    == "19807040628566084398.385987584"
  expect format(Scaled { value: 1 << 95, factor: lowest })
    == "-365375409332725729550921208179.070754913983135744"
}
