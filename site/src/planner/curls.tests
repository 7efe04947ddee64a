import ../rules/grid { Plot }
import ../rules/tangle { Cord, Tangle }

const bent = Cell { x: 0, y: 5 }.walk("eeeeeeeeeeeesss")

fn curled_within(width: Int, seed: u8) -> List<Cell> {
  var rng = random.new(seed), terrain = Terrain(Plot { x: 0, y: 0, width, height: 10 }, [])
  terrain.mark(bent)
  add_curls(edit rng, edit terrain, bent)
}

test "a bend in the open gets a curl that crosses itself once, within the rules" (seed: u8) {
  cells = curled_within(20, seed)
  var tangle = Tangle([])
  expect cells.size - Set.of(cells).size == 1
  expect cells.first() == bent.first() and cells.last() == bent.last()
  expect tangle.lay(Cord { color: :pink, cells })
}

test "a bend against a wall is left alone" (seed: u8) { expect curled_within(13, seed) == bent }
