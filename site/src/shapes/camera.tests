const start = Camera {
  frame: Point { x: 660.0, y: 660.0 },
  street: Point { x: 2640.0, y: 1600.0 },
  focus: Point { x: 1000.0, y: 800.0 },
}

test "the point under the fingers stays under them" {
  var camera = start
  camera.drag(Point { x: 130.0, y: 90.0 }, Point { x: 30.0, y: -10.0 }, 2.0, widest_zoom)
  expect camera.point_under(Point { x: 130.0, y: 90.0 }) == Point { x: 770.0, y: 570.0 }
}

test "no drag leaves the street, or shows more than a fifth of it" (drags: List<(i16, i16, u8)>) {
  var camera = start
  for (x, y, tenths) in drags {
    camera.drag(Point {}, Point { x: F64(x), y: F64(y) }, F64(tenths) / 10.0, widest_zoom)
    patch = camera.patch()
    expect camera.corner() == camera.corner().clamped(Point {}, start.street - patch)
    expect patch.x * patch.y < 2640.0 * 1600.0 / 5.0
  }
}

test "the whole street sits at the bottom of the frame" {
  camera = Camera { ..start, zoom: start.zoom_to_see_all() }
  expect camera.corner() == Point { x: 0.0, y: -1040.0 }
}
