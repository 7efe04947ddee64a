const start = Camera {
  frame: Point { x: 720.0, y: 720.0 },
  street: Point { x: 2880.0, y: 1600.0 },
  focus: Point { x: 1000.0, y: 800.0 },
}

test "the point under the fingers stays under them" {
  var camera = start
  camera.drag(Point { x: 130.0, y: 90.0 }, Point { x: 30.0, y: -10.0 }, 2.0, widest_zoom)
  expect camera.point_under(Point { x: 130.0, y: 90.0 }) == Point { x: 740.0, y: 540.0 }
}

test "no drag leaves the street, or shows more than a fifth of it" (drags: List<(i16, i16, u8)>) {
  var camera = start
  for (x, y, tenths) in drags {
    camera.drag(Point {}, Point { x: F64(x), y: F64(y) }, F64(tenths) / 10.0, widest_zoom)
    patch = camera.patch()
    expect camera.corner() == camera.corner().clamped(Point {}, start.street - patch)
    expect patch.x * patch.y < 2880.0 * 1600.0 / 5.0
  }
}

test "the whole street sits at the bottom of the frame" {
  camera = Camera { ..start, zoom: start.zoom_to_see_all() }
  expect camera.corner() == Point { x: 0.0, y: -1280.0 }
}
