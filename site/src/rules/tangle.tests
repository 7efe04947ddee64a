const trestle = Plot { x: 10, y: 0, width: 2, height: 4 }

fn cord(color: Color, x: Int, y: Int, steps: Str) -> Cord {
  Cord { color, cells: Cell { x, y }.walk(steps) }
}

// Tries a cord beside an orange one that runs east along y = 1, under the trestle.
fn accepts(second: Cord) -> Bool {
  var tangle = Tangle([trestle])
  tangle.lay(cord(:orange, 0, 1, "eeeeeeeeeeeee")) and tangle.lay(second)
}

test "cords may cross at a right angle, whatever their colors" {
  expect accepts(cord(:blue, 3, 0, "ss")) and accepts(cord(:orange, 3, 0, "ss"))
}

test "cords may not run together, or cross at an end" {
  expect not accepts(cord(:blue, 3, 0, "ses"))
  expect not accepts(cord(:blue, 3, 0, "s"))
  expect not accepts(cord(:blue, 13, 0, "ss"))
}

test "a cord may loop over itself, but not double back" {
  expect accepts(cord(:blue, 0, 6, "eeennwwsss"))
  expect not accepts(cord(:blue, 0, 6, "eew"))
}

test "a cord may not jump" {
  expect not accepts(Cord { color: :blue, cells: [Cell { x: 0, y: 5 }, Cell { x: 1, y: 6 }] })
}

test "only another color may go under the same cover" {
  expect accepts(cord(:blue, 9, 3, "eee"))
  expect not accepts(cord(:orange, 9, 3, "eee"))
  expect accepts(cord(:orange, 9, 4, "eee"))
}

test "a cord may not go under the same cover twice" {
  expect not accepts(cord(:blue, 9, 2, "eeeswww"))
}
