import ./model { Batch, Model }
import ./samples { each_second, second, seconds }

type PageSize = Int where 1 <= it <= 4

test "the pages hold the latest reading for each time" (page_size: PageSize, batches: List<Batch>) {
  var late = LateReadings.none_yet(), expected = Model {}
  for batch in batches {
    late.add(series.in_order(expected.add(batch)), page_size)
    readings = expected.readings()
    expect late.all() == readings and late.count() == readings.size
    expect late.first_time() == readings.first()?.time
    expect late.pages.all(page => page.count < 2 * page_size)
  }
}

test "a period's readings come with the nearest on each side, and few others" {
  var late = LateReadings.none_yet()
  late.add(each_second([i32(0); 12]), page_size: 3)
  (from, length) = (each(-3..15), each(1..8))
  around = late.around(seconds(from, from + length))
  nearest = late.all()
    .filter(reading => min(from - 1, 11) <= reading.time.seconds() <= max(from + length, 0))
  expect nearest.all(reading => around.has(reading)) and around.size <= nearest.size + 4
}

test "a page that doesn't hold what it says is reported" {
  page = pack(each_second([1, 2]))
  wrong =
    each(Page { ..page, packed: [] }, Page { ..page, count: 1 }, Page { ..page, last: second(2) })
  expect unpack([wrong]) fails Damaged { .. }
}

test "a page that ends before it starts is out of order" {
  page = pack(each_second([1, 2]))
  expect LateReadings { pages: [page] }.is_in_order()
  expect not LateReadings { pages: [Page { ..page, first: second(2) }] }.is_in_order()
}
