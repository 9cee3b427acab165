// The value side of a request: scaling values, and finding the row for one.
import big
import ./bitmaps { Side }

// A factor or an axis limit, as the user gives it.
pub type Number = Decimal(9)

const billion = 1_000_000_000

// A reading's value before it's scaled, in billionths. It has room for any difference of two counts
// times any Number, so it's never rounded.
pub type Value = i128 where -(1 << 95) <= it <= 1 << 95

pub fn whole(count: i32) -> Value { i128(count) * billion }

// The product may not fit in an i128, so it's kept as its two parts.
pub data Scaled { value: Value, factor: Number }

// The product, in billionths of billionths.
pub spec fn Scaled.units(self) -> Int { @value * @factor.units }

// The product in billionths, which are much quicker to divide. Returns none unless the value is a
// small whole number, as a count is.
pub inline fn Scaled.billionths(self) -> i128? {
  claim if result is some(billionths) { billionths * billion == @units() }

  value = try Int.of(@value)
  if value % billion == 0 { i128(value / billion) * @factor.units } else { none }
}

// Writes a decimal with no trailing zeros.
pub fn format(scaled: Scaled) -> Text {
  units = big.Integer.from_i128(scaled.value).mul_int(scaled.factor.units)
  digits = units.magnitude.decimal().pad_start(19, '0')
  point = digits.size - 18
  "{if units.negative { "-" } else { "" }}{digits[..point]}.{digits[point..]}".without_trailing_zeros()
}

// The lowest and the highest of some values.
pub data Extent { lowest: Value, highest: Value } where lowest <= highest

pub fn Extent.between(a: Value, b: Value) -> Extent {
  Extent { lowest: min(a, b), highest: max(a, b) }
}

pub fn Extent.union(self, other: Extent) -> Extent {
  Extent { lowest: min(@lowest, other.lowest), highest: max(@highest, other.highest) }
}

// The scaled values at the edges, as the user gives them.
pub data Limits { bottom: Number, top: Number } where bottom < top

pub type Edges = given(Limits) | fitted(Extent)

pub data Axis { factor: Number, edges: Edges, height: Side }

pub fn Axis.scale(self, value: Value) -> Scaled { Scaled { value, factor: @factor } }

// The scaled values at the bottom and the top. A negative factor puts the highest at the bottom.
pub fn Axis.ends(self) -> (Scaled, Scaled) {
  claim if @edges is :given(Limits { bottom, top }) {
    result.0.units() == bottom.units * billion and result.1.units() == top.units * billion
  }

  // Whatever the factor's sign, fitted ends are the lowest and the highest once they're scaled.
  claim if @edges is :fitted(Extent { lowest, highest }) {
    (result == (@scale(lowest), @scale(highest)) or result == (@scale(highest), @scale(lowest)))
      and every value: Value {
        if lowest <= value <= highest {
          result.0.units() <= @scale(value).units() <= result.1.units()
        }
      }
  }

  match @edges {
    :given(Limits { bottom, top }) =>
      (Scaled { value: bottom.units, factor: 1 }, Scaled { value: top.units, factor: 1 })
    :fitted(Extent { lowest, highest }) if @factor < 0 => (@scale(highest), @scale(lowest))
    :fitted(Extent { lowest, highest }) => (@scale(lowest), @scale(highest))
  }
}

// A value beyond the ends is drawn on the edge, so that a spike that's too tall still shows.
// If the ends are the same, everything is drawn in the middle.
spec fn is_row(row: Int, value: Int, bottom: Int, top: Int, height: Side) -> Bool {
  opaque

  if bottom >= top { return row == height / 2 }
  if value >= top { return row == 0 }
  if value <= bottom { return row == height - 1 }
  is_nearest(row, top - value, top - bottom, height)
}

pub fn Axis.row_of(self, value: Value) -> Int {
  claim never panics
  claim 0 <= result < @height

  // However it's worked out, it's the row for the exact product.
  claim is_row(result, @scale(value).units(), @ends().0.units(), @ends().1.units(), @height)

  match @edges {
    :given(limits) => {
      (bottom, top) = (limits.bottom.units, limits.top.units)
      if @scale(value).billionths() is some(product) {
        return row_between(product, bottom, top, @height)
      }

      // A product that doesn't fit is far beyond either limit.
      product = value.checked_mul(@factor.units) else {
        return if (value < 0) == (@factor < 0) { 0 } else { @height - 1 }
      }

      row_between(product, i128(bottom) * billion, i128(top) * billion, @height)
    }

    // The factor scales the value and the ends alike, so only its sign matters.
    :fitted(extent) if @factor > 0 => {
      row = row_between(value, extent.lowest, extent.highest, @height)
      proof scaling_keeps_the_row(row, value, extent.lowest, extent.highest, @height, @factor.units)
      row
    }
    :fitted(extent) if @factor < 0 => {
      row = row_between(-value, -extent.highest, -extent.lowest, @height)
      proof scaling_keeps_the_row(
        row,
        -value,
        -extent.highest,
        -extent.lowest,
        @height,
        -@factor.units,
      )
      row
    }
    :fitted(_) => @height / 2
  }
}

inline fn row_between(value: i128, bottom: Value, top: Value, height: Side) -> Int {
  claim 0 <= result < height and is_row(result, value, bottom, top, height)

  if bottom >= top { return height / 2 }
  nearest_row(top - value.clamp(bottom, top), top - bottom, height)
}

proof fn scaling_keeps_the_row(
  row: Int,
  value: Int,
  bottom: Int,
  top: Int,
  height: Side,
  times: Int,
) {
  require times > 0, is_row(row, value, bottom, top, height)
  claim is_row(row, value * times, bottom * times, top * times, height)
}

// Of two rows that are as near, it's the lower.
spec fn is_nearest(row: Int, depth: Int, span: Int, height: Side) -> Bool {
  -span < 2 * (row * span - depth * (height - 1)) <= span
}

// The row for a value that's `depth` below the top of an extent that's `span` high.
fn nearest_row(depth: i128, span: i128, height: Side) -> Int {
  require 0 <= depth <= span, 0 < span <= 1 << 96
  claim 0 <= result < height
  claim is_nearest(result, depth, span, height)

  Int((2 * depth * (height - 1) + span) / (2 * span))
}

// Whatever the factor's sign, a value between two others is drawn between them.
pub proof fn rows_keep_order(axis: Axis, a: Value, value: Value, b: Value) {
  require a <= value <= b or b <= value <= a
  claim bitmaps.is_between(axis.row_of(value), axis.row_of(a), axis.row_of(b))

  // A negative factor reverses the order.
  (least, greatest) = if (axis.factor < 0) == (a < b) { (b, a) } else { (a, b) }
  greater_is_higher(axis, least, value)
  greater_is_higher(axis, value, greatest)
}

proof fn greater_is_higher(axis: Axis, lesser: Value, greater: Value) {
  require axis.scale(lesser).units() <= axis.scale(greater).units()
  claim axis.row_of(greater) <= axis.row_of(lesser)
}
