import ./samples { each_second, reading_at }

test "of readings with one time, the last to arrive is kept" {
  expect in_order([reading_at(5, 1), reading_at(-2, 2), reading_at(5, 3), reading_at(5, 0)])
    == [reading_at(-2, 2), reading_at(5, 0)]
}

test "a merge takes the newer of two readings with one time" {
  expect merge(each_second([1, 2, 3]), [reading_at(1, 9), reading_at(3, 4)])
    == each_second([1, 9, 3, 4])
  expect merge([], []) == []
}
