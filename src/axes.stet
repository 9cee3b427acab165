// The value side of a request: scaling counts, and finding the row for a scaled value.
import ./bitmaps { Side }
import ./series { Reading }
import ./summaries { Summary }

// A factor or an axis limit, as the user gives it.
pub type Number = Decimal(9)

const billion = 1_000_000_000

// A scaled value, in billionths. It has room for any count times any Number, so it's never rounded.
pub type Scaled = i128 where -(1 << 94) <= it <= 1 << 94

pub fn scaled(value: i32, factor: Number) -> Scaled {
  claim result == value * factor.units

  i128(value) * factor.units
}

// Writes a decimal with no trailing zeros.
pub fn format(value: Scaled) -> Text {
  whole = "{if value < 0 { "-" } else { "" }}{value.abs() / billion}"
  var fraction = Int(value.abs() % billion).zero_pad(9)
  while fraction.ends_with("0") { _ = fraction.pop() }
  if fraction.is_empty() { whole } else { "{whole}.{fraction}" }
}

pub data Extent { bottom: Scaled, top: Scaled }

// Scales a summary without its readings. A negative factor makes the highest reading the lowest.
pub fn Extent.of_summary(summary: Summary, factor: Number) -> Extent {
  (low, high) = (scaled(summary.lowest.value, factor), scaled(summary.highest.value, factor))
  if factor < 0 { Extent { bottom: high, top: low } } else { Extent { bottom: low, top: high } }
}

// Whether its ends are the lowest and the highest of the scaled readings.
pub spec fn Extent.is_fitted_to(self, readings: [Reading], factor: Number) -> Bool {
  (every reading in readings { @bottom <= scaled(reading.value, factor) <= @top })
    and (any reading in readings { scaled(reading.value, factor) == @bottom })
    and any reading in readings { scaled(reading.value, factor) == @top }
}

// Scaling a summary gives the same lowest and highest values as scaling every reading.
pub proof fn scaling_carries_through(summary: Summary, readings: [Reading], factor: Number) {
  require summary.describes(readings)
  claim Extent.of_summary(summary, factor).is_fitted_to(readings, factor)
}

pub data Axis { factor: Number, extent: Extent, height: Side }

// A value beyond the extent is drawn on the edge, so that a spike that's too tall still shows.
// If the extent is a single value, everything is drawn in the middle.
pub fn Axis.row_of(self, value: i32) -> Int {
  claim 0 <= result < @height
  claim if @extent.bottom < @extent.top <= scaled(value, @factor) { result == 0 }
  claim if scaled(value, @factor) <= @extent.bottom < @extent.top { result == @height - 1 }

  Extent { bottom, top } = @extent
  if bottom >= top { return @height / 2 }
  nearest_row(top - scaled(value, @factor).clamp(bottom, top), top - bottom, @height)
}

// The row for a value that's `depth` below the top of an extent that's `span` high.
fn nearest_row(depth: i128, span: i128, height: Side) -> Int {
  require 0 <= depth <= span, 0 < span <= 1 << 95
  claim 0 <= result < height
  claim -span < 2 * (result * span - depth * (height - 1)) <= span

  Int((2 * depth * (height - 1) + span) / (2 * span))
}

// Whatever the factor's sign, a value between two others is drawn between them.
pub proof fn rows_keep_order(axis: Axis, low: i32, value: i32, high: i32) {
  require low <= value <= high
  claim bitmaps.is_between(axis.row_of(value), axis.row_of(low), axis.row_of(high))

  // A negative factor reverses the order.
  (least, greatest) = if axis.factor < 0 { (high, low) } else { (low, high) }
  greater_is_higher(axis, least, value)
  greater_is_higher(axis, value, greatest)
}

proof fn greater_is_higher(axis: Axis, lesser: i32, greater: i32) {
  require scaled(lesser, axis.factor) <= scaled(greater, axis.factor)
  claim axis.row_of(greater) <= axis.row_of(lesser)
}
