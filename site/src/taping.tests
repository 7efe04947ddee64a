// Tape, as it's drawn on the page.
import random
import test_tabs { css }
import ./helpers/games { carousel, popcorn, strip_a, strip_b }
import ./helpers/guest { Guest, Patch, arrive, resume, resume_exactly, save }
import ./planner/planner { plan_fair }
import ./rules/game { Game, Move, careless_move }
import ./shapes/curves { curves_of }
import ./shapes/point { Point }
import ./shapes/tape { tape_of }

with test_tabs

fn taped(guest: Guest) -> List<Int> {
  guest.fair.nodes().filter(node => guest.tab.count(css("[data-tape='{node}'] rect")) > 0)
}

// Where each piece of this cord's tape is painted.
fn patches_on(guest: Guest, node: Int) -> List<Patch> {
  street = guest.placement()
  guest.tab.bounding_boxes(css("[data-tape='{node}'] rect")).map(box => street.patch_under(box))
}

fn expect_alike(found: [Patch], wanted: [Patch]) {
  expect found.size == wanted.size
  for i, patch in found {
    expect patch.middle.distance(wanted[i].middle) < 0.5
    expect patch.size.distance(wanted[i].size) < 0.5
  }
}

test "tape appears at the move that traces a cord, and on that cord alone" {
  set_time_limit(120s)
  guest = arrive()
  expect taped(guest) == []
  guest.click_stall(carousel)
  guest.click_middle_of_cord(carousel)
  guest.choose("Tug for a hint")
  expect taped(guest) == []
  guest.click_plug(carousel)
  expect taped(guest) == [carousel] and 7 <= patches_on(guest, carousel).size <= 12
  expect guest.tab.count(css("[data-branch='{strip_a}'] .held")) == 1
}

test "tape stays where it is through a pull, a reload and more tracing, until she starts over" {
  set_time_limit(120s)
  guest = resume(:friday, 253, [])
  guest.click_stall(carousel)
  guest.click_plug(carousel)
  first = patches_on(guest, carousel)
  for plugs_out in [1, 0] {
    guest.click_plug(carousel)
    expect guest.tab.count(css(".plug.out")) == plugs_out
    expect_alike(patches_on(guest, carousel), first)
  }

  guest.tab.reload()
  expect_alike(patches_on(guest, carousel), first)
  guest.click_plug(strip_a)
  expect taped(guest) == [strip_a, carousel]
  expect_alike(patches_on(guest, carousel), first)
  guest.choose("Friday on street 253")
  guest.choose("Start over")
  expect taped(guest) == []
}

test "strip B's cord has tape before its poles and after them, and none on or between them" {
  set_time_limit(120s)
  guest = arrive()
  guest.click_stall(popcorn)
  guest.click_plug(popcorn)
  guest.choose("Go to strip B")
  guest.click_plug(strip_b)
  (cells, taped_cells) =
    (guest.fair.cord(strip_b).cells, patches_on(guest, strip_b).map(patch => patch.middle.cell()))
  climbed = guest.fair.spans.filter(span => cells.any(cell => cell.x == span.x and span.has(cell)))
  expect not climbed.is_empty()
  for span in climbed {
    up = cells.find_where(cell => span.has(cell)) else panic("it climbs this span")
    down = cells.find_last_where(cell => span.has(cell)) else panic("it climbs this span")
    expect taped_cells.any(cell => cells[..up].has(cell))
    expect taped_cells.any(cell => cells[down + 1..].has(cell))
    expect not taped_cells.any(cell => span.has(cell))
  }
}

test "a click on tape is a click on its cord, which she has traced already" {
  set_time_limit(120s)
  guest = arrive()
  guest.click_stall(popcorn)
  guest.click_plug(popcorn)
  patches = patches_on(guest, popcorn)
  guest.click_at(patches[each(0, patches.size / 2, patches.size - 1)].middle)
  expect guest.hears() == "You've traced the popcorn machine already. It's plugged into strip B."
  expect guest.tab.texts(css(".tally li")) == ["1 of 15 cords", "0 wrong plugs", "0 hints"]
}

// Friday 253, won with three stars, as it was saved before there was tape.
const earlier_win = `{"evening":"friday","number":253,"moves":`
  + `[{"pick_up":11},{"touch_plug":11},{"pick_up":13},{"touch_plug":13},`
  + `{"touch_plug":5},{"pick_up":14},{"touch_plug":14},{"touch_plug":4},{"pick_up":2},`
  + `{"touch_plug":2},{"touch_plug":1},{"pick_up":8},{"touch_plug":8},{"touch_plug":3},`
  + `{"pick_up":10},{"touch_plug":10},{"touch_plug":3},"push_all_back"],"has_calls":true}`

test "a game that was won before there was tape shows it when she stands back, and is unchanged" {
  set_time_limit(120s)
  guest = resume_exactly(earlier_win)
  guest.choose("See it all")
  expect guest.tab.texts(css(".stars")) == ["★★★"]
  expect guest.tab.texts(css(".tally li")) == ["10 of 15 cords", "0 wrong plugs", "0 hints"]
  expect taped(guest) == [1, 2, 3, 4, 5, 8, 10, 11, 13, 14] and guest.dark_stalls() == ""
  street = guest.tab.bounding_box("The street")
  expect guest.tab.bounding_boxes(css(".tape rect")).all(box => box.overlaps(street))
  expect guest.saved() == earlier_win
}

test "through a careless Sunday, just the traced cords are taped, each piece where it belongs" {
  set_time_limit(180s)
  var game = Game(Frozen.of(plan_fair(:sunday, 871)))
  var rng = random.new(7), moves = List<Move>()
  guest = resume(:sunday, 871, [])
  for traced_count in [1, 9, 19, 27] {
    while game.traced_count() < traced_count {
      move = careless_move(edit rng, game)
      game.play(move)
      moves.push(move)
    }

    save(guest.tab, :sunday, 871, moves)
    expect taped(guest) == game.fair.nodes().filter(node => game.is_traced[node])
  }

  for node, pieces in tape_of(guest.fair, curves_of(guest.fair)) {
    if pieces.is_empty() { continue }
    wanted = pieces.map(piece => {
      // It's 14 along the cord, and 28 across it.
      (x, y) = (piece.forward.x.abs(), piece.forward.y.abs())
      Patch { middle: piece.middle, size: Point { x: 14.0 * x + 28.0 * y, y: 14.0 * y + 28.0 * x } }
    })

    expect_alike(patches_on(guest, node), wanted)
  }
}
