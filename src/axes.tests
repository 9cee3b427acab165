import ./samples { each_second }

fn axis_to_ten(factor: Number) -> Axis {
  Axis { factor, extent: Extent { bottom: scaled(-10, 1), top: scaled(10, 1) }, height: 5 }
}

test "a value goes to the nearest row, or to the edge if it's beyond the extent" {
  values: List<i32> = [99, 10, 8, 7, 0, -10, -99]
  expect values.map(value => axis_to_ten(1).row_of(value)) == [0, 0, 0, 1, 2, 4, 4]
  expect values.map(value => axis_to_ten(-0.5).row_of(value)) == [4, 3, 3, 3, 2, 1, 0]
}

test "a flat signal is drawn in the middle" {
  expect Axis { factor: 0, extent: Extent { bottom: 0, top: 0 }, height: 5 }.row_of(7) == 2
}

test "a negative factor swaps the lowest and the highest" {
  extent = Extent.of_summary(summaries.summarize(each_second([1, 9, -4])), -0.5)
  expect (format(extent.bottom), format(extent.top)) == ("-4.5", "2")
}

test "the smallest and the largest products are exact" {
  expect format(scaled(0, -1)) == "0"
  expect format(scaled(-1, 0.000_000_001)) == "-0.000000001"
  expect format(scaled(i32.min_value(), Number.units(Int.min_value())))
    == "19807040628566084398.385987584"
}
