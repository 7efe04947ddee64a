// Gives a cord some slack. Where it would turn left, it can overshoot, turn right three times, and
// cross itself.
import random { Rng }
import ../rules/grid { Cell, Heading }
import ./terrain { Terrain }

const steps_between_curls = 11
const tries_per_bend = 3

pub fn add_curls(edit rng: Rng, edit terrain: Terrain, cells: [Cell]) -> List<Cell> {
  var curled = List<Cell>(), last_curl = 0
  for step, cell in cells {
    curled.push(cell)
    if step < last_curl + steps_between_curls or step == cells.size - 1 { continue }
    (inward, outward) = (cells[step - 1].heading_to(cell), cell.heading_to(cells[step + 1]))
    if inward == outward or terrain.cover_over(cell) is not none { continue }
    for _ in 0..tries_per_bend {
      (length, width) = (rng.between(2, 4), rng.between(2, 4))
      sides = [
        (inward, length),
        (outward.opposite(), width),
        (inward.opposite(), length),
        (outward, width),
      ]
      curl = curl_from(terrain, cell, sides) else continue
      terrain.mark(curl)
      curled.extend(curl[1..])
      last_curl = step
      break
    }
  }

  curled
}

// The cells around a rectangle from `corner` and back to it, if a cord can lie there in plain view.
fn curl_from(terrain: Terrain, corner: Cell, sides: [(Heading, Int)]) -> List<Cell>? {
  var cell = corner
  var cells: List<Cell> = [corner]
  for (heading, length) in sides {
    for steps in 1..=length {
      cell = cell.toward(heading)
      has_room = if steps == length {
        terrain.is_free(cell)
      } else {
        terrain.can_pass(cell, heading)
      }

      if cell != corner and (not has_room or terrain.cover_over(cell) is not none) { return none }
      cells.push(cell)
    }
  }

  cells
}
