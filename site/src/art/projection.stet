import ../rules/grid { Square }
import ../rules/level { Level }

// The street is drawn obliquely. Each row is set a little to the left of the one behind it, so that
// a wire shows its sag whichever way it runs, while the arrow keys still point the right way.
pub const square_width = 64.0
pub const square_depth = 54.0
const row_shift = 19.0

// The room above the back row, for the poles.
const sky_height = 156.0

pub data Point { x: F64, y: F64 }

pub fn point(x: F64, y: F64) -> Point { Point { x, y } }

pub fn mix(from: F64, to: F64, share: F64) -> F64 { from + (to - from) * share }

pub fn Point.mixed(self, other: Point, share: F64) -> Point {
  point(mix(@x, other.x, share), mix(@y, other.y, share))
}

// Wires and dancers share this scale, so the picture shows who really fits.
pub fn drawn_height(centimeters: Int) -> F64 { F64(centimeters) / 4.0 }

pub fn Point.raised(self, centimeters: Int) -> Point { point(@x, @y - drawn_height(centimeters)) }

// The point as it's written in a path or a transform.
pub fn Point.text(self) -> Text { "{@x.to_fixed(1)} {@y.to_fixed(1)}" }

pub fn center(square: Square) -> Point {
  (column, row) = (F64(square.column), F64(square.row))
  point(column * square_width - row * row_shift, row * square_depth)
}

// Inside this transform, shapes lie flat on the ground and are measured in squares.
pub const on_the_ground = "matrix({square_width} 0 {-row_shift} {square_depth} 0 0)"

pub fn view_box(level: Level) -> Text {
  (columns, rows) = (F64(level.columns), F64(level.rows))
  corner = point(-rows * row_shift - square_width / 2.0, -sky_height)
  size = point(
    columns * square_width + (rows + 1.0) * row_shift,
    rows * square_depth + sky_height - 12.0,
  )
  "{corner.text()} {size.text()}"
}

expect center(Square { column: 2, row: 1 }).raised(400).text() == "109.0 -46.0"
