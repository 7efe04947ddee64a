// The rules that keep a mess of cords readable. The planner proposes cords, and these decide.
import ./grid { Cell, Plot }

pub type Color = orange | blue | white | pink | green | yellow

// A cord's cells run from what it powers to its plug. A position in that list is called a step.
pub data Cord { color: Color, cells: List<Cell> }

// How a cord lies in one of its cells.
pub type Lie = horizontal | vertical | bend_or_end

pub fn lie(cells: [Cell], step: Int) -> Lie {
  if step <= 0 or step >= cells.size - 1 { return :bend_or_end }
  (before, after) = (cells[step - 1], cells[step + 1])
  if before.y == after.y and before.x != after.x { return :horizontal }
  if before.x == after.x and before.y != after.y { return :vertical }
  :bend_or_end
}

// `covers` are the plots of the things that cords can vanish under.
pub type Tangle { pub readonly covers: List<Plot>, pub readonly cords: List<Cord> }
  claim every cord in @cords { is_readable(cord, @covers) }
  claim every later in 0..@cords.size {
    every earlier in 0..later { can_be_told_apart(@cords[earlier], @cords[later], @covers) }
  }

pub fn Tangle.new(covers: [Plot]) -> Tangle { Tangle { covers, cords: [] } }

// Adds the cord, unless that would break a rule.
pub fn Tangle.lay(edit self, cord: Cord) -> Bool {
  spec suits_others = every other in old @cords { can_be_told_apart(other, cord, old @covers) }
  claim result == (is_readable(cord, @covers) and suits_others)
  claim @covers == old @covers
  claim if result { @cords == old @cords + [cord] } else { @cords == old @cords }

  if not is_readable(cord, @covers) { return false }
  if not @cords.all(other => can_be_told_apart(other, cord, @covers)) { return false }
  @cords.push(cord)
  true
}

fn is_readable(cord: Cord, covers: [Plot]) -> Bool {
  is_unbroken(cord.cells)
    and loops_squarely(cord.cells)
    and covers.all(cover => never_returns_under(cord.cells, cover))
}

fn can_be_told_apart(a: Cord, b: Cord, covers: [Plot]) -> Bool {
  cross_squarely(a.cells, b.cells)
    and (a.color != b.color or not covers.any(cover => a.is_under(cover) and b.is_under(cover)))
}

pub fn Cord.is_under(self, cover: Plot) -> Bool { @cells.any(cell => cover.has(cell)) }

fn is_unbroken(cells: [Cell]) -> Bool {
  every step in 1..cells.size { cells[step - 1].distance(cells[step]) == 1 }
}

// A cord that went under twice would leave four ends of one color to choose from.
fn never_returns_under(cells: [Cell], cover: Plot) -> Bool {
  every step in 1..cells.size {
    cover.has(cells[step - 1])
      or not cover.has(cells[step])
      or not cells[..step].any(cell => cover.has(cell))
  }
}

// Cords share a cell only if both go straight through it, at a right angle.
fn cross_squarely(a: [Cell], b: [Cell]) -> Bool {
  every i in 0..a.size {
    every j in 0..b.size { a[i] != b[j] or are_square(lie(a, i), lie(b, j)) }
  }
}

fn loops_squarely(cells: [Cell]) -> Bool {
  every i in 0..cells.size {
    every j in 0..i {
      cells[i] != cells[j] or are_square(lie(cells, i), lie(cells, j))
    }
  }
}

table are_square(a: Lie, b: Lie) -> Bool {
  :horizontal | :vertical   => true
  :vertical   | :horizontal => true
  _           | _           => false
}

// What would lose a player: two cords that meet and then run on together, or one on another's plug.
pub proof fn cords_never_merge(tangle: Tangle, earlier: Int, later: Int, i: Int, j: Int) {
  require 0 <= earlier < later < tangle.cords.size

  spec a = tangle.cords[earlier].cells
  spec b = tangle.cords[later].cells

  require 0 <= i < a.size and 0 <= j < b.size and a[i] == b[j]

  claim 0 < i < a.size - 1 and 0 < j < b.size - 1
  claim a[i + 1] != b[j + 1] and a[i + 1] != b[j - 1]
  claim a[i - 1] != b[j + 1] and a[i - 1] != b[j - 1]
}

// Wherever two cords meet, each runs straight on for a cell both ways, square to the other.
pub proof fn crossings_are_wide(tangle: Tangle, earlier: Int, later: Int, i: Int, j: Int) {
  require 0 <= earlier <= later < tangle.cords.size and (earlier < later or i < j)

  spec a = tangle.cords[earlier].cells
  spec b = tangle.cords[later].cells

  require 0 <= i < a.size and 0 <= j < b.size and a[i] == b[j]

  claim 0 < i < a.size - 1 and 0 < j < b.size - 1
  claim a[i - 1] != a[i + 1] and b[j - 1] != b[j + 1]
  claim (a[i - 1].y == a[i].y
      and a[i + 1].y == a[i].y
      and b[j - 1].x == b[j].x
      and b[j + 1].x == b[j].x)
    or (a[i - 1].x == a[i].x
      and a[i + 1].x == a[i].x
      and b[j - 1].y == b[j].y
      and b[j + 1].y == b[j].y)
}

// What would cheat her: following a color under a table, and coming out on someone else's cord.
pub proof fn color_finds_the_cord(tangle: Tangle, earlier: Int, later: Int, cover: Plot) {
  require 0 <= earlier < later < tangle.cords.size and tangle.covers.has(cover)
  require any cell in tangle.cords[earlier].cells { cover.has(cell) }
  require any cell in tangle.cords[later].cells { cover.has(cell) }
  claim tangle.cords[earlier].color != tangle.cords[later].color
}

// Nor can she come out on the wrong stretch of her own cord, which is under a cover just once.
pub proof fn cords_vanish_once(tangle: Tangle, cord: Cord, cover: Plot, from: Int, to: Int) {
  require tangle.cords.has(cord) and tangle.covers.has(cover) and 0 <= from <= to < cord.cells.size
  require cover.has(cord.cells[from]) and cover.has(cord.cells[to])
  claim every step in from..=to { cover.has(cord.cells[step]) }
  decreases to

  if from < to { cords_vanish_once(tangle, cord, cover, from, to - 1) }
}

// Each step of a cord goes to one of the four cells beside the last.
pub proof fn cords_never_jump(tangle: Tangle, cord: Cord, step: Int) {
  require tangle.cords.has(cord) and 0 < step < cord.cells.size

  spec across = cord.cells[step].x - cord.cells[step - 1].x
  spec down = cord.cells[step].y - cord.cells[step - 1].y

  claim (across == 0 and (down == 1 or down == -1)) or (down == 0 and (across == 1 or across == -1))
}
