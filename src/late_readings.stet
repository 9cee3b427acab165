// The late readings that wait for a refresh. Every command loads them, so they're kept packed in
// small pages, and a command unpacks only the pages that it needs.
import bytes { Bytes }
import ./blocks { Damaged }
import ./series { Reading }
import ./timelines { Period }
import ./traces { Malformed, Trace }

// A page is split once it has twice this many readings.
const default_page_size = 128

data Page { first: Moment, last: Moment, count: Size, packed: List<u8> }

pub type LateReadings { pages: List<Page> = [] }
  where every i in 1..pages.size { pages[i - 1].last < pages[i].first }

pub LateReadings is Bytes

pub fn LateReadings.none_yet() -> LateReadings { LateReadings {} }

pub fn LateReadings.count(self) -> Int { @pages.sum(page => page.count) }

pub fn LateReadings.first_time(self) -> Moment? { @pages.first()?.first }

pub fn LateReadings.all(self) -> List<Reading> { unpack(@pages) }

// Returns some consecutive readings, which include those in the period and the nearest on each side
// of it. That's enough to tell whether any block that overlaps the period is stale.
pub fn LateReadings.around(self, period: Period) -> List<Reading> {
  start = @pages.partition_point(page => page.first < period.from) - 1
  end = @pages.partition_point(page => page.last < period.to) + 1
  unpack(@pages[max(start, 0)..min(end, @pages.size)])
}

// The arrivals have to be in order of time. Each replaces any reading that has the same time.
pub fn LateReadings.add(edit self, arrivals: [Reading], page_size: Size = default_page_size) {
  if arrivals.is_empty() { return }

  var unplaced = series.Cursor { rest: arrivals }, pages = List<Page>()
  pages.reserve(@pages.size + 1)
  last = @pages.pop()
  for page in take @pages.take() {
    own = unplaced.take_through(page.last)
    place(page, own, page_size, edit pages)
  }

  // The last page also takes whatever comes after it.
  match take last {
    some(page) => place(page, unplaced.rest, page_size, edit pages)
    none => pack_evenly(arrivals, page_size, edit pages)
  }

  @pages = pages
}

// Pushes a page, or else the pages that it makes with the arrivals.
fn place(take page: Page, arrivals: [Reading], page_size: Size, edit pages: List<Page>) {
  if arrivals.is_empty() { return pages.push(page) }
  pack_evenly(series.merge(unpack([page]), arrivals), page_size, edit pages)
}

fn pack_evenly(readings: [Reading], page_size: Size, edit pages: List<Page>) {
  series.split_evenly(readings, min(page_size, readings.size), part => pages.push(pack(part)))
}

fn pack(readings: [Reading]) -> Page {
  var packed = List<u8>()
  trace = Trace.of(readings)
  summary = trace.span().summary()
  trace.span().pack(summary, edit packed)
  Page { first: summary.first.time, last: summary.last.time, count: readings.size, packed }
}

fn unpack(pages: [Page]) -> List<Reading> {
  var readings = List<Reading>(), trace = Trace {}
  readings.reserve(pages.sum(page => min(page.count, page.packed.size)))
  for page in pages {
    trace.unpack(page.packed) catch Malformed(_) { fail damaged() }
    span = trace.span()
    found = (span.reading(0).time, span.reading(span.size() - 1).time, span.size())
    if found != (page.first, page.last, page.count) { fail damaged() }
    for at in 0..span.size() { readings.push(span.reading(at)) }
  }

  readings
}

fn damaged() -> Damaged { Damaged { file: "manifest" } }
