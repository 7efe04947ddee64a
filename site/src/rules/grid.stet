// The street is ruled into square cells, with y pointing down the screen.

pub data Cell { x: Int, y: Int }

pub table Heading | dx: Int | dy: Int {
  east            | 1       | 0
  south           | 0       | 1
  west            | -1      | 0
  north           | 0       | -1
}

pub fn Heading.opposite(self) -> Heading { Heading.all[(Int(self) + 2) % 4] }

pub fn Cell.toward(self, heading: Heading, steps: Int = 1) -> Cell {
  Cell { x: @x + heading.dx * steps, y: @y + heading.dy * steps }
}

// The number of steps from one cell to another, none of which is diagonal.
pub fn Cell.distance(self, other: Cell) -> Int { (@x - other.x).abs() + (@y - other.y).abs() }

pub fn Cell.heading_to(self, neighbor: Cell) -> Heading {
  if neighbor.x != @x {
    return if neighbor.x > @x { :east } else { :west }
  }

  if neighbor.y > @y { :south } else { :north }
}

// The cells that are visited by steps such as "eesw", where each letter begins a heading's name.
pub fn Cell.walk(self, steps: Str) -> List<Cell> {
  var cells: List<Cell> = [self]
  for step, letter in steps.bytes {
    heading = Heading.all.first_where(it => it.name[0] == letter) else panic("not a heading")
    cells.push(cells[step].toward(heading))
  }

  cells
}

// A rectangle of cells.
pub data Plot { x: Int, y: Int, width: Int, height: Int }

pub fn Plot.has(self, cell: Cell) -> Bool {
  @x <= cell.x < @x + @width and @y <= cell.y < @y + @height
}

pub fn Plot.middle(self) -> Cell { Cell { x: @x + @width / 2, y: @y + @height / 2 } }

pub fn Plot.grown(self, margin: Int) -> Plot {
  Plot { x: @x - margin, y: @y - margin, width: @width + 2 * margin, height: @height + 2 * margin }
}

pub fn Plot.overlaps(self, other: Plot) -> Bool {
  max(@x, other.x) < min(@x + @width, other.x + other.width)
    and max(@y, other.y) < min(@y + @height, other.y + other.height)
}

pub fn Plot.cells(self) -> List<Cell> {
  var cells = List<Cell>()
  for y in @y..@y + @height {
    for x in @x..@x + @width { cells.push(Cell { x, y }) }
  }

  cells
}

const stall = Plot { x: 2, y: 3, width: 2, height: 1 }

expect stall.cells() == [Cell { x: 2, y: 3 }, Cell { x: 3, y: 3 }]
expect stall.grown(1).cells().filter(cell => stall.has(cell)) == stall.cells()
expect stall.overlaps(Plot { ..stall, x: 3 }) and not stall.overlaps(Plot { ..stall, x: 4 })
