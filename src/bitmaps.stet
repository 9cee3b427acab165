// A black and white bitmap, and the one line routine that every chart is drawn with.

const max_side = 16_384

// The PBM format asks for lines no longer than this.
const pbm_line_length = 70

// A width or a height. The limit is twice an 8K screen's width, so a bitmap fits in memory.
pub type Side = Int where 1 <= it <= max_side
pub type Coordinate = Int where 0 <= it < max_side

// Row 0 is at the top.
pub data Pixel { column: Coordinate, row: Coordinate }

// A band is 32 rows, with a word for each column, so an upright line takes few steps to draw.
const band_height = 32

pub type Bitmap { pub readonly width: Side, pub readonly height: Side, bands: List<List<u32>> }

pub fn Bitmap.blank(width: Side, height: Side) -> Bitmap {
  claim every pixel: Pixel { not result.has(pixel) }

  bands = List.filled_by(height.ceil_div(band_height), _ => List.filled(width, u32(0)))
  Bitmap { width, height, bands }
}

pub spec fn Bitmap.has(self, pixel: Pixel) -> Bool {
  pixel.row / band_height < @bands.size
    and pixel.column < @bands[pixel.row / band_height].size
    and has_bit(@bands[pixel.row / band_height][pixel.column], pixel.row % band_height)
}

spec fn has_bit(word: u32, bit: Int) -> Bool {
  opaque

  0 <= bit < band_height and (word >> bit) & 1 == 1
}

type Bit = Int where 0 <= it < band_height

inline fn with_bits(word: u32, first: Bit, last: Bit) -> u32 {
  claim every bit in 0..32 {
    has_bit(result, bit) == (has_bit(word, bit) or first <= bit <= last)
  }

  word | ((u32.max_value() <<% first) & (u32.max_value() >> (31 - last)))
}

// Inks the rows from `top` to `bottom` in one column.
fn Bitmap.fill(edit self, column: Coordinate, top: Coordinate, bottom: Coordinate) {
  require top <= bottom
  claim every pixel: Pixel {
    @has(pixel)
      == ((old self).has(pixel) or (pixel.column == column and top <= pixel.row <= bottom))
  }

  var first: Bit = top % band_height
  for band in top / band_height..bottom / band_height {
    invariant first == max(top - band * band_height, 0)
    invariant every pixel: Pixel {
      @has(pixel)
        == ((old self).has(pixel)
          or (pixel.column == column and top <= pixel.row < band * band_height))
    }

    @fill_in_band(band, column, first, band_height - 1)
    first = 0
  }

  @fill_in_band(bottom / band_height, column, first, bottom % band_height)
}

inline fn Bitmap.fill_in_band(edit self, band: Int, column: Coordinate, first: Bit, last: Bit) {
  claim every pixel: Pixel {
    @has(pixel)
      == ((old self).has(pixel)
        or (pixel.column == column and first <= pixel.row - band * band_height <= last))
  }

  @bands[band][column] = with_bits(@bands[band][column], first, last)
}

// The whole number that's nearest to `step / steps` of the way from `from` to `to`.
fn interpolate(from: Int, to: Int, step: Int, steps: Int) -> Int {
  if from == to { from } else { from + (2 * (to - from) * step + steps).floor_div(2 * steps) }
}

pub data Line { from: Pixel, to: Pixel }

fn Line.columns(self) -> Int { (@to.column - @from.column).abs() }
fn Line.rows(self) -> Int { (@to.row - @from.row).abs() }
fn Line.is_steep(self) -> Bool { @rows() >= @columns() }

fn Line.column_at(self, row: Int) -> Int {
  interpolate(@from.column, @to.column, (row - @from.row).abs(), @rows())
}

fn Line.row_at(self, column: Int) -> Int {
  interpolate(@from.row, @to.row, (column - @from.column).abs(), @columns())
}

pub spec fn is_between(n: Int, a: Int, b: Int) -> Bool { a <= n <= b or b <= n <= a }

// A steep line has one pixel in each of its rows, and any other has one in each of its columns.
pub spec fn Line.has(self, pixel: Pixel) -> Bool {
  if @is_steep() {
    is_between(pixel.row, @from.row, @to.row) and pixel.column == @column_at(pixel.row)
  } else {
    is_between(pixel.column, @from.column, @to.column) and pixel.row == @row_at(pixel.column)
  }
}

// This is all that the reduction to four readings needs from the line routine.
pub proof fn upright_line_fills_its_rows(line: Line, pixel: Pixel) {
  require line.from.column == line.to.column
  claim line.has(pixel)
    == (pixel.column == line.from.column and is_between(pixel.row, line.from.row, line.to.row))
}

pub fn Bitmap.draw(edit self, line: Line) {
  claim every pixel: Pixel { @has(pixel) == ((old self).has(pixel) or line.has(pixel)) }

  Line { from, to } = line
  (top, bottom) = (min(from.row, to.row), max(from.row, to.row))
  if from.column == to.column {
    @fill(from.column, top, bottom)
  } else if to.column == from.column + 1 and top < bottom {
    // Nearly every other line goes to the next column, and crosses over halfway.
    half = (bottom - top + 1) / 2
    (upper, lower, lower_top) = if from.row == top {
      (from.column, to.column, top + half)
    } else {
      (to.column, from.column, bottom - half + 1)
    }

    @fill(upper, top, lower_top - 1)
    @fill(lower, lower_top, bottom)
  } else if line.is_steep() {
    for row in top..bottom + 1 {
      invariant every pixel: Pixel {
        @has(pixel) == ((old self).has(pixel) or (line.has(pixel) and pixel.row < row))
      }

      @fill(line.column_at(row), row, row)
    }
  } else {
    for column in min(from.column, to.column)..max(from.column, to.column) + 1 {
      invariant every pixel: Pixel {
        @has(pixel) == ((old self).has(pixel) or (line.has(pixel) and pixel.column < column))
      }

      row = line.row_at(column)
      @fill(column, row, row)
    }
  }
}

// Passes on a plain PBM file, in which 1 is ink, a row at a time.
pub fn Bitmap.write_pbm<E>(self, write: fn([u8]) fails E) {
  write("P1\n{@width} {@height}\n")

  var blank = List<u8>()
  for start in 0..@width by pbm_line_length {
    blank.grow_by(min(pbm_line_length, @width - start), '0')
    blank.push('\n')
  }

  var ink = List.filled(blank.size, u8(0)), text = copy blank
  for row in 0..@height {
    if row % 8 == 0 {
      lay_out(@bands[row / band_height], row % band_height, edit ink)
    }

    add_ink(blank, ink, row % 8, edit text)
    write(text)
  }
}

// Copies eight rows of a band, so that each column's byte is where its digit goes in a row's text.
simd fn lay_out(band: [u32], first_row: Int, edit ink: [u8]) {
  require 0 <= first_row < band_height

  for number in 0..band.size.ceil_div(pbm_line_length) {
    words = band.chunk_up_to(number, pbm_line_length)
    edit line = ink[number * (pbm_line_length + 1)..][..words.size]
    for at, word in words { line[at] = u8.wrap(word >> first_row) }
  }
}

simd fn add_ink(blank: [u8], ink: [u8], row: Int, edit text: [u8]) {
  require ink.size == blank.size, text.size == blank.size, 0 <= row < 8

  bit = u8(1) << row
  for at in 0..text.size { text[at] = blank[at] | u8(Int(ink[at] & bit != 0)) }
}

pub fn Bitmap.to_pbm(self) -> Text {
  var pbm = List<u8>()
  @write_pbm(part => pbm.extend(part))
  pbm.into_text_lossy()
}
