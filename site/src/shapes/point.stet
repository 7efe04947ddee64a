// Positions in the picture of the street.
import ../rules/grid { Cell, Plot }

pub const cell_size = 32

pub data Point { x: F64 = 0.0, y: F64 = 0.0 }
pub Point is vector

pub fn Point.length(self) -> F64 { (@x * @x + @y * @y).sqrt() }

pub fn Point.dot(self, other: Point) -> F64 { @x * other.x + @y * other.y }

pub fn Point.distance(self, other: Point) -> F64 { (self - other).length() }

pub fn Point.clamped(self, low: Point, high: Point) -> Point {
  Point { x: @x.clamp(low.x, high.x), y: @y.clamp(low.y, high.y) }
}

// The point as it's written in an SVG path.
pub fn Point.written(self) -> Text { "{@x.round_to(1)} {@y.round_to(1)}" }

pub fn center_of(cell: Cell) -> Point {
  Point { x: F64(cell.x) + 0.5, y: F64(cell.y) + 0.5 } * F64(cell_size)
}

pub fn middle_of(plot: Plot) -> Point {
  Point { x: F64(2 * plot.x + plot.width), y: F64(2 * plot.y + plot.height) } * F64(cell_size / 2)
}

pub fn Point.cell(self) -> Cell {
  scaled = self / F64(cell_size)
  Cell { x: scaled.x.floor().to_int_clamped(), y: scaled.y.floor().to_int_clamped() }
}

// The size of the whole picture, which has two rows of hedge below the ground.
pub fn street_size(ground: Plot) -> Point {
  Point { x: F64(ground.width), y: F64(ground.y + ground.height + 2) } * F64(cell_size)
}
