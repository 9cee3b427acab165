import system { FakeDisk }
import ./model { Batch, Model, Query, Style }
import ./pyramids { Shape }
import ./samples { second, seconds }

with Fs, Disk, FileInfo, FileControl = FakeDisk.new()

type Tiny = Int where 2 <= it <= 4
type MaxLate = Int where 0 <= it <= 12
type Step = add(Batch) | refresh | compact

fn request_for(query: Query, style: Style) -> Request {
  Request {
    from: second(query.from),
    to: second(query.from + query.length),
    width: query.width,
    height: style.height,
    max_gap: query.max_gap.map(limit => limit * 1s),
    excluded: query.excluded.map(((from, length)) => seconds(from, from + length)),
    factor: Number.units(style.factor * 1_000_000_000),
    extent: style.limits.map(((bottom, span)) => Extent {
      bottom: axes.scaled(bottom, 1),
      top: axes.scaled(i32(Int(bottom) + span), 1),
    }),
  }
}

test "after each change, the bitmap is the one that every reading gives" (
  block_size: Tiny,
  fanout: Tiny,
  max_late: MaxLate,
  start: [i8; 40],
  steps: List<Step>,
  query: Query,
  style: Style,
) {
  var expected = Model {}
  stores.create("s", Shape { block_size, fanout, max_late })
  for step in [Step.add(:steady(start))] + steps {
    match step {
      :add(batch) =>
        stores.change("s", (edit store) => store.pyramid.add(edit store.file, expected.add(batch)))
      :refresh => stores.change("s", (edit store) => store.pyramid.refresh(edit store.file))
      :compact => stores.compact("s")
    }

    var point_count = 0
    chart = draw(stores.open("s"), request_for(query, style), _ => point_count += 1)
    expect chart.bitmap.to_pbm() == expected.bitmap(query, style).to_pbm()
    expect point_count <= 4 * expected.runs(query).size
  }
}
