// Runs a cord from each node to its feeder, by way of a few detours.
import random { Rng }
import ../rules/fair { Fixture }
import ../rules/grid { Cell, Heading, Plot }
import ../rules/tangle { Color, Cord, Tangle }
import ../rules/wiring { Wiring, socket }
import ./curls { add_curls }
import ./detours { Detour, cells_to_keep_clear, strand_over }
import ./fixtures { NoRoom, stub_length }
import ./router { Leg, find_way }
import ./terrain { Terrain }

// How many detours to ask for, in each attempt at one cord.
const detour_counts = [5, 4, 4, 3, 3, 2, 2, 2, 1, 1, 0, 0]

// How many cells further a cord will go for one detour, and how many more than that to climb a
// pole.
const longest_detour = 20
const appeal_of_poles = 20

// Cords that pass close to a stub could wall it in before its own cord is run.
const stub_toll = 40

// A cord that runs along the edge of a cover is half hidden, so it's better to go straight in.
const edge_toll = 25

// The two ends of a cord, in the cord's own direction.
pub data Stubs { first: List<Cell>, last: List<Cell> }

pub fn stubs_of(node: Int, wiring: Wiring, fixtures: [Fixture]) -> Stubs {
  feeder = wiring.feeders[node]
  (plot, strip) = (fixtures[node].plot, fixtures[feeder].plot)
  first = if fixtures[node].role is :strip(_) {
    stub(Cell { x: plot.x, y: plot.y }, :west)
  } else {
    stub(Cell { x: plot.x + plot.width - 2, y: plot.y + plot.height - 1 }, :south)
  }

  outlet = if feeder == socket { 0 } else { wiring.fed_by(feeder).count(other => other <= node) }
  side: Heading = if outlet % 2 == 0 { :south } else { :north }
  Stubs { first, last: stub(Cell { x: strip.x + outlet, y: strip.y }, side).reversed() }
}

fn stub(from: Cell, heading: Heading) -> List<Cell> {
  List.filled_by(stub_length + 1, steps => from.toward(heading, steps: steps))
}

// The cords so far, and the detours that are still open to the next.
pub type Cabling { tangle: Tangle, terrain: Terrain, detours: List<Detour> }

pub fn Cabling.new(
  ground: Plot,
  fixtures: [Fixture],
  stubs: [Stubs],
  covers: [Plot],
  detours: [Detour],
) -> Cabling {
  var terrain = Terrain(ground, covers)
  for fixture in fixtures { terrain.block(fixture.plot.cells()) }
  for ends in stubs {
    terrain.block(ends.first + ends.last)
    for tip in [ends.first[stub_length], ends.last[0]] {
      terrain.discourage(
        Plot { x: tip.x - 1, y: tip.y - 1, width: 3, height: 3 }.cells(),
        stub_toll,
      )
    }
  }

  for cover in covers {
    terrain.discourage(cover.grown(1).cells().filter(it => not cover.grown(-1).has(it)), edge_toll)
  }

  for detour in detours {
    match detour {
      :under(_) => continue
      :along(strand) => terrain.block(strand)
      :overhead(span) => {
        terrain.mark(strand_over(span))
        terrain.block(cells_to_keep_clear(span))
      }
    }
  }

  Cabling { tangle: Tangle(covers), terrain, detours }
}

pub fn Cabling.run_cord(edit self, edit rng: Rng, stubs: Stubs, color: Color) {
  for detour_count in detour_counts {
    draft = @draft(edit rng, stubs, color, detour_count) catch _ { continue }
    if @tangle.lay(Cord { color, cells: draft.cells }) {
      @terrain = draft.terrain
      @detours = draft.detours
      return
    }
  }

  fail NoRoom {}
}

// Curls are added last, since they would get in the way of the cords that were still to be run.
pub fn Cabling.finish(edit self, edit rng: Rng) -> Tangle {
  var curled = Tangle(@tangle.covers)
  for cord in @tangle.cords {
    cells = add_curls(edit rng, edit @terrain, cord.cells)
    if not curled.lay(Cord { color: cord.color, cells }) { fail NoRoom {} }
  }

  curled
}

// A cord that's part of the way there. It works on copies, so that it can simply be dropped.
type Draft { cells: List<Cell>, terrain: Terrain, detours: List<Detour>, barred: List<Int> }

fn Cabling.draft(self, edit rng: Rng, stubs: Stubs, color: Color, detour_count: Int) -> Draft {
  var draft = Draft { cells: stubs.first, terrain: @terrain, detours: @detours, barred: [] }
  for cord in @tangle.cords {
    if cord.color == color { draft.bar_covers_over(cord.cells) }
  }

  for i in 0..detour_count {
    strand = draft.take_detour(edit rng, @tangle.covers, stubs.last[0], wants_cover: i % 2 == 0)
      else continue
    draft.run_through(edit rng, strand)
  }

  draft.run_through(edit rng, stubs.last)
  draft
}

fn Draft.end(self) -> Cell { @cells[@cells.size - 1] }

fn Draft.bar_covers_over(edit self, cells: [Cell]) {
  for cell in cells {
    if @terrain.cover_over(cell) is some(cover) and not @barred.has(cover) { @barred.push(cover) }
  }
}

// Finds a way to the start of the strand, and follows the strand to its end.
fn Draft.run_through(edit self, edit rng: Rng, strand: [Cell]) {
  leg = Leg { from: @end(), to: strand[0], bumps: u32.wrap(rng.next()), barred: @barred }
  way = find_way(@terrain, leg) else fail NoRoom {}
  @terrain.mark(way)
  @bar_covers_over(way)
  @cells.extend(way[1..])
  @cells.extend(strand[1..])
}

// Chooses a detour that's near and not far out of the way to `goal`, and returns its cells.
fn Draft.take_detour(
  edit self,
  edit rng: Rng,
  covers: [Plot],
  goal: Cell,
  wants_cover: Bool = false,
) -> List<Cell>? {
  here = @end()
  var choices = List<(Int, Int, List<Cell>)>()
  for position, detour in @detours {
    if (detour is :under(_)) != wants_cover { continue }
    var strand = @cells_of(detour, covers) else continue
    if here.distance(strand[0]) > here.distance(strand[strand.size - 1]) { strand.reverse() }
    approach = here.distance(strand[0])
    appeal = if detour is :overhead(_) { appeal_of_poles } else { 0 }
    extra = approach + strand[strand.size - 1].distance(goal) - here.distance(goal) - appeal
    if extra <= longest_detour {
      choices.push((approach + extra + rng.below(12), position, strand))
    }
  }

  (_, position, strand) = try choices.min_by(choice => choice.0)
  if not wants_cover { @detours.remove(position) }
  strand
}

fn Draft.cells_of(self, detour: Detour, covers: [Plot]) -> List<Cell>? {
  match detour {
    :under(cover) if @barred.has(cover) => none
    :under(cover) => {
      free = covers[cover].cells().filter(cell => @terrain.is_free(cell))
      [try free.min_by(cell => cell.distance(covers[cover].middle()))]
    }
    :along(strand) => strand
    :overhead(span) => strand_over(span)
  }
}
