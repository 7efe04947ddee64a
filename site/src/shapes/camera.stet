// Which patch of the street is in view.
import ./point { Point }

pub const widest_zoom = 0.8
const closest_zoom = 2.0

// At a zoom of 1 the patch has about the area of a square with this side, whatever the screen.
const patch_side = 720.0

// On a small screen the patch shrinks instead, so that plugs stay large enough to touch.
const least_usual_scale = 0.9

pub data Camera {
  // The size of the frame in pixels, and of the street in its own units.
  frame: Point,
  street: Point,
  // What's being looked at. It's in the middle of the frame, unless the street's edge is in the
  // way.
  focus: Point = Point {},
  zoom: F64 = 1.0,
}

fn Camera.usual_scale(self) -> F64 {
  max((@frame.x * @frame.y).sqrt() / patch_side, least_usual_scale)
}

// How many pixels there are to a unit of the street.
pub fn Camera.scale(self) -> F64 { @usual_scale() * @zoom }

pub fn Camera.zoom_to_see_all(self) -> F64 {
  min(@frame.x / @street.x, @frame.y / @street.y) / @usual_scale()
}

pub fn Camera.patch(self) -> Point { @frame / @scale() }

// The top left corner of the patch. If it's larger than the street, the extra height is all sky.
pub fn Camera.corner(self) -> Point {
  spare = @street - @patch()
  wanted = @focus - @patch() / 2.0
  Point {
    x: if spare.x < 0.0 { spare.x / 2.0 } else { wanted.x.clamp(0.0, spare.x) },
    y: if spare.y < 0.0 { spare.y } else { wanted.y.clamp(0.0, spare.y) },
  }
}

pub fn Camera.point_under(self, pixel: Point) -> Point { @corner() + pixel / @scale() }

pub fn Camera.middle(self) -> Point { @point_under(@frame / 2.0) }

pub fn Camera.look_at(edit self, point: Point) { @focus = point.clamped(Point {}, @street) }

pub fn Camera.zoom_by(edit self, growth: F64, least_zoom: F64) {
  @zoom = (@zoom * growth).clamp(least_zoom, closest_zoom)
}

// Drags the street by `moved` pixels to `pixel`, and enlarges it about there by `growth`.
pub fn Camera.drag(edit self, pixel: Point, moved: Point, growth: F64, least_zoom: F64) {
  grabbed = @point_under(pixel - moved)
  @zoom_by(growth, least_zoom)
  @look_at(grabbed + (@frame / 2.0 - pixel) / @scale())
}

// Whether anything within `reach` of the point, across or down, is in the patch.
pub fn Camera.sees(self, point: Point, reach: F64) -> Bool {
  (offset, half) = (point - @middle(), @patch() / 2.0)
  offset.x.abs() <= half.x + reach and offset.y.abs() <= half.y + reach
}
