// Finds a way for a cord between two cells, by A* search. The ground is given random bumps, so that
// the cheapest way wanders as a dropped cord would.
import ../rules/grid { Cell, Heading }
import ./terrain { Terrain }

const step_cost = 4
const crowding_cost = 7

// Some steps cost less than this, which trades the very cheapest way for a far quicker search.
const estimated_step_cost = 14

// `bumps` picks one of the patterns of bumps, and `barred` lists the covers not to go under.
pub data Leg { from: Cell, to: Cell, bumps: u32 = 0, barred: List<Int> = [] }

data Lead { cell: Cell, came_from: Cell, cost: Int, estimate: Int }

fn is_better(a: Lead, b: Lead) -> Bool { a.estimate < b.estimate }

// Returns the cells of the way, including both ends, which may themselves be blocked.
pub fn find_way(terrain: Terrain, leg: Leg) -> List<Cell>? {
  var came_from: List<Cell?> = List.filled(terrain.cell_count(), none)
  var leads =
    Heap.of([Lead { cell: leg.from, came_from: leg.from, cost: 0, estimate: 0 }], is_better)
  while leads.pop(is_better) is some(lead) {
    if came_from[terrain.index(lead.cell)] is not none { continue }
    came_from[terrain.index(lead.cell)] = lead.came_from
    if lead.cell == leg.to { return retrace(terrain, came_from, leg) }
    for heading in Heading.all {
      cell = hop(terrain, leg, lead.cell, heading) else continue
      if came_from[terrain.index(cell)] is not none { continue }
      cost = lead.cost + cell.distance(lead.cell) * cost_of(terrain, cell, leg.bumps)
      estimate = cost + estimated_step_cost * cell.distance(leg.to)
      leads.push(Lead { cell, came_from: lead.cell, cost, estimate }, is_better)
    }
  }

  none
}

// The next cell in this direction where a cord could turn. It goes straight over any other cords.
fn hop(terrain: Terrain, leg: Leg, from: Cell, heading: Heading) -> Cell? {
  var cell = from
  loop {
    next = cell.toward(heading)
    if next != leg.to and not terrain.can_pass(next, heading) { return none }
    if terrain.cover_over(next) is some(cover) and terrain.cover_over(cell) != cover {
      if leg.barred.has(cover) { return none }
    }

    if next == leg.to or terrain.is_free(next) { return next }
    cell = next
  }
}

fn cost_of(terrain: Terrain, cell: Cell, bumps: u32) -> Int {
  neighbors = Heading.all.count(heading => not terrain.is_free(cell.toward(heading)))
  small_bump = bump(cell.x, cell.y, bumps) % 12
  large_bump = bump(cell.x / 3, cell.y / 3, ~bumps) % 40
  step_cost + crowding_cost * neighbors + terrain.toll(cell) + small_bump + large_bump
}

// A hash of the place and the pattern.
fn bump(x: Int, y: Int, bumps: u32) -> Int {
  mixed = (u32.wrap(x) *% 374_761_393) ^ (u32.wrap(y) *% 668_265_263) ^ bumps
  Int(((mixed ^ (mixed >> 13)) *% 1_274_126_177) >> 16)
}

fn retrace(terrain: Terrain, came_from: [Cell?], leg: Leg) -> List<Cell> {
  var cell = leg.to
  var cells: List<Cell> = [cell]
  while cell != leg.from {
    earlier = came_from[terrain.index(cell)] else panic("the search reached this cell")
    while cell != earlier {
      cell = cell.toward(cell.heading_to(earlier))
      cells.push(cell)
    }
  }

  cells.reversed()
}
