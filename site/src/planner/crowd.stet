// Fills the gaps between the cords with people and litter, none of which is ever on a cord.
import random { Rng }
import ../rules/fair { Crowd }
import ../rules/grid { Cell, Plot }

pub fn gather_crowd(edit rng: Rng, ground: Plot, occupied: [Cell]) -> Crowd {
  var taken = Set.of(occupied), crowd = Crowd {}
  for cell in ground.cells() {
    if taken.has(cell) { continue }

    // People stand in company.
    has_company = crowd.people.last() == cell.toward(:west)
    if not taken.has(cell.toward(:north)) and rng.chance(if has_company { 0.5 } else { 0.17 }) {
      crowd.people.push(cell)
      taken.add(cell)
    } else if rng.chance(0.07) {
      crowd.litter.push(cell)
    }
  }

  crowd
}
