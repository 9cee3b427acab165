import ./samples { each_second, reading_at }

test "the key readings come in order of time" {
  expect summarize(each_second([1, 2, 9, 3, -4, 0, 5])).key_readings()
    == [reading_at(0, 1), reading_at(2, 9), reading_at(4, -4), reading_at(6, 5)]
}

test "a reading that has several roles is given once" {
  expect summarize(each_second([7])).key_readings() == [reading_at(0, 7)]
  expect summarize(each_second([1, 2, 3])).key_readings() == [reading_at(0, 1), reading_at(2, 3)]
}

test "a tie goes to the earliest reading" {
  summary = summarize(each_second([0, 5, -5, 5, -5, 0]))
  expect summary.highest == reading_at(1, 5) and summary.lowest == reading_at(2, -5)
}

test "the step between two summaries counts" {
  summary = summarize(each_second([1, 2])).followed_by(Summary.of_one(reading_at(9, 0)))
  expect summary.longest_step == 8s
}
