// Each drawing is made at the origin, and one of these transforms puts it in its place.
import ../rules/grid { Cell, Plot }
import ../shapes/point { cell_size, center_of }

pub fn at_corner(plot: Plot) -> Text { "translate({plot.x * cell_size} {plot.y * cell_size})" }

pub fn at_center(cell: Cell) -> Text { "translate({center_of(cell).written()})" }
