// Sets out the things that make a cord hard to follow: covers, knots and poles.
import random { Rng }
import ../rules/cast { Cover }
import ../rules/fair { poles_of }
import ../rules/grid { Cell, Plot }
import ./lots { Lots }

// A strand is a length of cord whose shape is settled beforehand, for any one cord to use.
pub type Detour = under(cover: Int) | along(strand: List<Cell>) | overhead(span: Plot)

// Each strand of a knot has a first cell, within a square of this size, and then its steps.
data Knot { size: Int, strands: List<(Int, Int, Text)> }

const overhand = (2, 0, "sseeeesssswwwwwnnnnneeessswwww")

const knots: List<Knot> = [
  Knot { size: 8, strands: [overhand, (0, 3, "eeeeeee"), (3, 0, "sssssss")] },
  // Two cords that hook around each other.
  Knot { size: 5, strands: [(0, 1, "eeessswww"), (4, 0, "wwwssseee")] },
  Knot { size: 7, strands: [overhand] },
  // A curl, with a cord threaded through it.
  Knot { size: 6, strands: [(0, 4, "eeeennnwwwssss"), (2, 0, "ssesss")] },
]

const span_width = 11
const span_height = 5

pub fn place_spans(edit rng: Rng, edit lots: Lots, count: Int) -> List<Plot> {
  var spans = List<Plot>()
  for _ in 0..count {
    spans.push(lots.reserve(edit rng, lots.ground.grown(-2), span_width, span_height) else continue)
  }

  spans
}

pub fn place_covers(edit rng: Rng, edit lots: Lots, count: Int) -> List<(Cover, Plot)> {
  var covers = List<(Cover, Plot)>()
  for i in 0..count {
    cover = Cover.all[i % Cover.all.size]
    plot = lots.reserve(edit rng, lots.ground.grown(-1), cover.width, cover.height) else continue
    covers.push((cover, plot))
  }

  covers
}

pub fn place_knots(edit rng: Rng, edit lots: Lots, count: Int) -> List<Detour> {
  var detours = List<Detour>()
  for i in 0..count {
    knot = knots[i % knots.size]
    plot = lots.reserve(edit rng, lots.ground.grown(-1), knot.size, knot.size) else continue
    (flips_x, flips_y) = (rng.chance(0.5), rng.chance(0.5))
    for (x, y, steps) in knot.strands {
      strand = Cell { x, y }.walk(steps).map(cell => Cell {
        x: plot.x + if flips_x { knot.size - 1 - cell.x } else { cell.x },
        y: plot.y + if flips_y { knot.size - 1 - cell.y } else { cell.y },
      })

      detours.push(:along(strand))
    }
  }

  detours
}

// Up the left pole, across, and down the right one.
pub fn strand_over(span: Plot) -> List<Cell> {
  climb = span.height - 1
  foot = Cell { x: span.x, y: span.y + climb }
  foot.walk("n".repeat(climb) + "e".repeat(span.width - 1) + "s".repeat(climb))
}

// The poles, and the cells around their tops, where the cord is drawn higher than its own row.
pub fn cells_to_keep_clear(span: Plot) -> List<Cell> {
  poles_of(span).flat_map(pole => {
    pole.cells() + Plot { x: pole.x - 2, y: pole.y - 1, width: 5, height: 2 }.cells()
  })
}
