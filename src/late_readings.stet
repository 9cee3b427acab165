// The late readings that wait for a refresh. Every command loads them, so they're kept packed in
// small pages, and a command unpacks only the pages that it needs.
import bytes { Bytes }
import ./damage { Damaged }
import ./series { Reading, is_ascending, is_kept }
import ./timelines { Period }
import ./traces { Malformed, Trace }

// A page is split once it has twice this many readings.
const default_page_size = 128

data Page { first: Moment, last: Moment, count: Size, packed: List<u8> }

// Returns none if the page doesn't hold what it says.
fn Page.readings(self) -> List<Reading>? {
  claim if result is some(readings) {
    readings.size > 0
      and is_ascending(readings)
      and readings[0].time == @first
      and readings[readings.size - 1].time == @last
  }

  var trace = Trace {}
  trace.unpack(@packed) catch Malformed(_) { return none }
  readings = trace.span().readings()
  found = (readings[0].time, readings[readings.size - 1].time, readings.size)
  if found == (@first, @last, @count) { readings } else { none }
}

spec fn Page.has(self, reading: Reading) -> Bool {
  opaque

  claim if result { @first <= reading.time <= @last }

  @readings() is some(readings) and readings.has(reading)
}

spec fn any_has(pages: [Page], reading: Reading) -> Bool {
  any page in pages { page.has(reading) }
}

spec fn are_in_order(pages: [Page]) -> Bool {
  every j in 0..pages.size {
    every i in 0..j { pages[i].last < pages[j].first }
  }
}

pub type LateReadings { pages: List<Page> = [] }
  where every i in 1..pages.size { pages[i - 1].last < pages[i].first }

pub LateReadings is Bytes

// Every page that's made here passes, but one that was loaded has to be tested.
pub fn LateReadings.is_in_order(self) -> Bool {
  claim if result { are_in_order(@pages) }

  @pages.all(page => page.first <= page.last)
}

// Whether the reading is in any of the pages, unpacked or not.
pub spec fn LateReadings.has(self, reading: Reading) -> Bool { any_has(@pages, reading) }

pub fn LateReadings.none_yet() -> LateReadings {
  claim result.is_in_order()
  claim every reading: Reading { not result.has(reading) }

  LateReadings {}
}

pub fn LateReadings.count(self) -> Int { @pages.sum(page => page.count) }

pub fn LateReadings.first_time(self) -> Moment? { @pages.first()?.first }

pub fn LateReadings.last_time(self) -> Moment? {
  claim every reading: Reading {
    if @is_in_order() and @has(reading) { result is some(last) and reading.time <= last }
  }

  @pages.last()?.last
}

pub fn LateReadings.all(self) -> List<Reading> {
  claim if succeeds and @is_in_order() { is_ascending(result) }
  claim every reading: Reading {
    if succeeds { result.has(reading) == @has(reading) }
  }

  unpack(@pages)
}

// Returns some consecutive readings, which include those in the period and the nearest on each side
// of it. That's enough to tell whether any block that overlaps the period is stale.
pub fn LateReadings.around(self, period: Period) -> List<Reading> {
  claim if succeeds and @is_in_order() { is_ascending(result) }
  claim if succeeds {
    every reading in result { @has(reading) }
  }

  claim every reading: Reading {
    if succeeds and @is_in_order() and @has(reading) and period.has(reading.time) {
      result.has(reading)
    }
  }

  start = @pages.partition_point(page => page.first < period.from) - 1
  end = @pages.partition_point(page => page.last < period.to) + 1
  unpack(@pages[max(start, 0)..min(end, @pages.size)])
}

// Each arrival replaces any reading that has the same time.
pub fn LateReadings.add(edit self, arrivals: [Reading], page_size: Size = default_page_size) {
  proved require @is_in_order(), is_ascending(arrivals)
  claim @is_in_order()
  claim every reading: Reading {
    if succeeds {
      @has(reading) == is_kept(reading, (old self).has(reading), arrivals)
    }
  }

  claim every reading: Reading {
    if fails and @has(reading) { (old self).has(reading) }
  }

  if arrivals.is_empty() { return }

  var unplaced = series.Cursor { rest: arrivals }, pages = List<Page>()
  pages.reserve(@pages.size + 1)
  spec had = @pages
  last = @pages.pop()
  for at, page in take @pages.take() {
    spec placed = arrivals[..arrivals.size - unplaced.rest.size]

    invariant unplaced.rest.size <= arrivals.size and arrivals == placed + unplaced.rest
    invariant every reading in placed { at > 0 and reading.time <= had[at - 1].last }
    invariant every reading in unplaced.rest { at == 0 or reading.time > had[at - 1].last }
    invariant every reading: Reading {
      any_has(pages, reading) == is_kept(reading, any_has(had[..at], reading), placed)
    }

    own = unplaced.take_through(page.last)
    place(page, own, page_size, edit pages)
  }

  // The last page also takes whatever comes after it.
  match take last {
    some(page) => place(page, unplaced.rest, page_size, edit pages)
    none => pack_evenly(arrivals, page_size, edit pages)
  }

  @pages = pages
}

// Pushes a page, or else the pages that it makes with the arrivals.
fn place(take page: Page, arrivals: [Reading], page_size: Size, edit pages: List<Page>) {
  proved require is_ascending(arrivals), page.first <= page.last
  proved require every done in pages { done.first <= done.last }
  claim every done in pages { done.first <= done.last }
  claim every reading: Reading {
    if succeeds {
      any_has(pages, reading)
        == (any_has(old pages, reading) or is_kept(reading, (old page).has(reading), arrivals))
    }
  }

  if arrivals.is_empty() { return pages.push(page) }
  pack_evenly(series.merge(page.readings() else fail damaged(), arrivals), page_size, edit pages)
}

fn pack_evenly(readings: [Reading], page_size: Size, edit pages: List<Page>) {
  proved require every done in pages { done.first <= done.last }
  claim every done in pages { done.first <= done.last }
  claim every reading: Reading {
    any_has(pages, reading) == (any_has(old pages, reading) or readings.has(reading))
  }

  cuts = series.even_cuts(readings.size, min(page_size, readings.size))
  for at in 1..cuts.size { pages.push(pack(readings[cuts[at - 1]..cuts[at]])) }
}

// Packing is only tested, so each page is unpacked again before it's relied on.
fn pack(readings: [Reading]) -> Page {
  claim result.first <= result.last
  claim every reading: Reading { result.has(reading) == readings.has(reading) }

  var packed = List<u8>()
  trace = Trace.of(readings)
  summary = trace.span().summary()
  trace.span().pack(summary, edit packed)
  page = Page { first: summary.first.time, last: summary.last.time, count: readings.size, packed }
  if not (page.readings() is some(unpacked) and unpacked == readings) {
    panic("a page unpacks to the readings that were packed")
  }

  page
}

fn unpack(pages: [Page]) -> List<Reading> {
  claim if succeeds and are_in_order(pages) { is_ascending(result) }
  claim every reading: Reading {
    if succeeds { result.has(reading) == any_has(pages, reading) }
  }

  var readings = List<Reading>()
  readings.reserve(pages.sum(page => min(page.count, page.packed.size)))
  for at, page in pages {
    invariant every reading: Reading { readings.has(reading) == any_has(pages[..at], reading) }

    readings.extend(page.readings() else fail damaged())
  }

  readings
}

fn damaged() -> Damaged { Damaged { file: "manifest" } }
