// What the router knows about each cell of the street.
import ../rules/grid { Cell, Heading, Plot }
import ../rules/tangle { Lie, lie }

pub type Terrain {
  pub readonly ground: Plot,
  // How a cord already lies in each cell. An obstacle counts as a bend, since neither can be
  // crossed.
  lies: List<Lie?>,
  // Which cover is over each cell, by its position among the covers.
  covers: List<Int?>,
  // The extra cost of each cell that cords should keep out of if they can.
  tolls: List<Int>,
}

pub fn Terrain.new(ground: Plot, covers: [Plot]) -> Terrain {
  cells = ground.cells()
  Terrain {
    ground,
    lies: List.filled(cells.size, none),
    covers: cells.map(cell => covers.find_where(cover => cover.has(cell))),
    tolls: List.filled(cells.size, 0),
  }
}

pub fn Terrain.cell_count(self) -> Size { @lies.size }

pub fn Terrain.index(self, cell: Cell) -> Int {
  (cell.y - @ground.y) * @ground.width + cell.x - @ground.x
}

pub fn Terrain.cover_over(self, cell: Cell) -> Int? {
  if @ground.has(cell) { @covers[@index(cell)] } else { none }
}

pub fn Terrain.is_free(self, cell: Cell) -> Bool {
  @ground.has(cell) and @lies[@index(cell)] is none
}

pub fn Terrain.can_pass(self, cell: Cell, heading: Heading) -> Bool {
  if not @ground.has(cell) { return false }
  match @lies[@index(cell)] {
    none => true
    some(:horizontal) => heading.dx == 0
    some(:vertical) => heading.dy == 0
    some(:bend_or_end) => false
  }
}

pub fn Terrain.toll(self, cell: Cell) -> Int { @tolls[@index(cell)] }

pub fn Terrain.discourage(edit self, cells: [Cell], toll: Int) {
  for cell in cells {
    if @ground.has(cell) { @tolls[@index(cell)] += toll }
  }
}

pub fn Terrain.block(edit self, cells: [Cell]) {
  for cell in cells {
    if @ground.has(cell) { @lies[@index(cell)] = :bend_or_end }
  }
}

// Marks a length of cord, which others can then cross wherever it's straight and alone.
pub fn Terrain.mark(edit self, cells: [Cell]) {
  for step, cell in cells {
    @lies[@index(cell)] = if @is_free(cell) { lie(cells, step) } else { :bend_or_end }
  }
}
