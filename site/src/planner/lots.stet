// Hands out plots of ground that don't overlap.
import random { Rng }
import ../rules/grid { Plot }

const tries = 200

pub type Lots { pub readonly ground: Plot, taken: List<Plot> = [] }

pub fn Lots.new(ground: Plot) -> Lots { Lots { ground } }

// Takes a plot of this size inside `area`, a cell clear of all others, if one can be found.
pub fn Lots.reserve(edit self, edit rng: Rng, area: Plot, width: Int, height: Int) -> Plot? {
  for _ in 0..tries {
    x = rng.between(area.x, area.x + area.width - width)
    y = rng.between(area.y, area.y + area.height - height)
    plot = Plot { x, y, width, height }
    if not @taken.any(other => other.overlaps(plot.grown(1))) {
      @taken.push(plot)
      return plot
    }
  }

  none
}
