import ../rules/grid { Plot }
import ../rules/tangle { Cord, Tangle }

const ground = Plot { x: 0, y: 0, width: 9, height: 5 }
const across = Leg { from: Cell { x: 0, y: 2 }, to: Cell { x: 8, y: 2 } }

test "a way crosses another cord only where that one is straight" (bumps: u32) {
  wall = Cell { x: 3, y: 0 }.walk("sesses")
  var terrain = Terrain(ground, []), tangle = Tangle([])
  terrain.mark(wall)
  cells = find_way(terrain, Leg { ..across, bumps }) else panic("there's a way")
  expect cells.first() == across.from and cells.last() == across.to
  expect cells.filter(cell => wall.has(cell)) == [Cell { x: 4, y: 2 }]
  expect tangle.lay(Cord { color: :blue, cells: wall })
  expect tangle.lay(Cord { color: :pink, cells })
}

test "there's no way through a wall" {
  var terrain = Terrain(ground, [])
  terrain.block(Cell { x: 4, y: 0 }.walk("ssss"))
  expect find_way(terrain, across) is none
}

test "a barred cover can be left, but not entered" {
  terrain = Terrain(ground, [Plot { x: 3, y: 0, width: 3, height: 5 }])
  expect find_way(terrain, across) is not none
  expect find_way(terrain, Leg { ..across, barred: [0] }) is none
  expect find_way(terrain, Leg { ..across, from: Cell { x: 3, y: 2 }, barred: [0] }) is not none
}
