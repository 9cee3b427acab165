// A black and white bitmap, and the one line routine that every chart is drawn with.

const max_side = 16_384

// The PBM format asks for lines no longer than this.
const pbm_line_length = 70

// A width or a height. The limit is twice an 8K screen's width, so a bitmap fits in memory.
pub type Side = Int where 1 <= it <= max_side
pub type Coordinate = Int where 0 <= it < max_side

// Row 0 is at the top.
pub data Pixel { column: Coordinate, row: Coordinate }

pub type Bitmap { pub readonly width: Side, pub readonly height: Side, rows: List<List<Bool>> }

pub fn Bitmap.blank(width: Side, height: Side) -> Bitmap {
  claim every pixel: Pixel { not result.has(pixel) }

  Bitmap { width, height, rows: List.filled(height, List.filled(width, false)) }
}

pub spec fn Bitmap.has(self, pixel: Pixel) -> Bool {
  0 <= pixel.row < @rows.size
    and 0 <= pixel.column < @rows[pixel.row].size
    and @rows[pixel.row][pixel.column]
}

fn Bitmap.set(edit self, inked: Pixel) {
  claim every pixel: Pixel { @has(pixel) == ((old self).has(pixel) or pixel == inked) }

  @rows[inked.row][inked.column] = true
}

// The whole number that's nearest to `step / steps` of the way from `from` to `to`.
fn interpolate(from: Int, to: Int, step: Int, steps: Int) -> Int {
  if from == to { from } else { from + (2 * (to - from) * step + steps).floor_div(2 * steps) }
}

pub data Line { from: Pixel, to: Pixel }

fn Line.columns(self) -> Int { (@to.column - @from.column).abs() }
fn Line.rows(self) -> Int { (@to.row - @from.row).abs() }
fn Line.is_steep(self) -> Bool { @rows() >= @columns() }

fn Line.column_at(self, row: Int) -> Int {
  interpolate(@from.column, @to.column, (row - @from.row).abs(), @rows())
}

fn Line.row_at(self, column: Int) -> Int {
  interpolate(@from.row, @to.row, (column - @from.column).abs(), @columns())
}

pub spec fn is_between(n: Int, a: Int, b: Int) -> Bool { a <= n <= b or b <= n <= a }

// A steep line has one pixel in each of its rows, and any other has one in each of its columns.
pub spec fn Line.has(self, pixel: Pixel) -> Bool {
  if @is_steep() {
    is_between(pixel.row, @from.row, @to.row) and pixel.column == @column_at(pixel.row)
  } else {
    is_between(pixel.column, @from.column, @to.column) and pixel.row == @row_at(pixel.column)
  }
}

// This is all that the reduction to four readings needs from the line routine.
pub proof fn upright_line_fills_its_rows(line: Line, pixel: Pixel) {
  require line.from.column == line.to.column
  claim line.has(pixel)
    == (pixel.column == line.from.column and is_between(pixel.row, line.from.row, line.to.row))
}

pub fn Bitmap.draw(edit self, line: Line) {
  claim every pixel: Pixel { @has(pixel) == ((old self).has(pixel) or line.has(pixel)) }

  Line { from, to } = line
  if line.is_steep() {
    for row in min(from.row, to.row)..max(from.row, to.row) + 1 {
      invariant every pixel: Pixel {
        @has(pixel) == ((old self).has(pixel) or (line.has(pixel) and pixel.row < row))
      }

      @set(Pixel { column: line.column_at(row), row })
    }
  } else {
    for column in min(from.column, to.column)..max(from.column, to.column) + 1 {
      invariant every pixel: Pixel {
        @has(pixel) == ((old self).has(pixel) or (line.has(pixel) and pixel.column < column))
      }

      @set(Pixel { column, row: line.row_at(column) })
    }
  }
}

// Returns a plain PBM file, in which 1 is ink.
pub fn Bitmap.to_pbm(self) -> Text {
  var pbm = "P1\n{@width} {@height}\n"
  for row in @rows {
    for part in row.chunks(pbm_line_length) {
      for is_inked in part {
        pbm.push(if is_inked { '1' } else { '0' })
      }

      pbm.push('\n')
    }
  }

  pbm
}
