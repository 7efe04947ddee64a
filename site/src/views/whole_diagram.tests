import test_tabs { BoundingBox, css, wait }
import ../helpers/games { to_traced_call, tracing_every_cord }
import ../helpers/guest { Guest, resume, save }
import ../planner/planner { plan_fair }
import ../rules/game { Game, Move, tracing }
import ../shapes/point { center_of }

with test_tabs

const show = "Show the diagram"

fn is_offered(guest: Guest) -> Bool { guest.tab.count(css(".bar-buttons button", text: show)) == 1 }

fn is_shown(guest: Guest) -> Bool { guest.tab.count(css("dialog .schematic")) == 1 }

fn plug(label: Str) -> Text { css("dialog [aria-label='{label}']") }

fn is_within(box: BoundingBox, frame: BoundingBox) -> Bool {
  frame.x <= box.x
    and box.x + box.width <= frame.x + frame.width
    and frame.y <= box.y
    and box.y + box.height <= frame.y + frame.height
}

fn expect_all_in_view(guest: Guest, stall_count: Int, width: Int, height: Int) {
  tab = guest.tab
  (frame, diagram) = (tab.bounding_box(css("dialog")), tab.bounding_box(css("dialog .schematic")))
  expect is_within(frame, BoundingBox { x: 0.0, y: 0.0, width: F64(width), height: F64(height) })
  expect is_within(diagram, frame) and tab.count(css("dialog circle.body")) == stall_count
  for box in tab.bounding_boxes(css("dialog :is(.body, .plug-symbol, text)")) {
    expect is_within(box, diagram)
  }

  for box in tab.bounding_boxes(css("dialog :is(p, button)")) {
    expect is_within(box, frame) and not box.overlaps(diagram)
  }
}

// Does only what the jobs need, and stops with a hold of the third call's last cord.
fn moves_to_last_cord() -> List<Move> {
  var game = Game(Frozen.of(plan_fair(:sunday, 253))), moves = List<Move>()
  while game.calls_done < 2 or game.open_call is none or game.lead() is not none {
    next: List<Move> = match (game.lead(), game.open_call) {
      (some(node), _) => tracing([node])
      (none, some(call)) => [:touch_plug(call.right_plug), :push_all_back]
      (none, none) => panic("there are three calls")
    }

    for move in next { game.play(move) }
    moves.extend(next)
  }

  moves[..moves.size - 1]
}

test "on a phone, Sunday's third call offers the whole diagram once it's traced, at no cost" {
  set_time_limit(180s)
  moves = moves_to_last_cord()
  guest = resume(:sunday, 253, moves)
  tab = guest.tab
  guest.resize((390, 844))
  expect tab.has_text(css(".call"), "Trace both to the socket.") and not is_offered(guest)
  some(:pick_up(last)) = moves.last() else panic("she holds the last cord")
  street = tab.bounding_box("The street")
  guest.click_plug(last)
  (saved, tally) = (guest.saved(), tab.texts(css(".tally li")))
  for way_out in ["Close", "escape"] {
    guest.choose(show)
    expect_all_in_view(guest, 11, 390, 844)
    expect tab.has_text(css(".request"), "the cotton candy spinner and the lemon squeezer")
    expect tab.texts(css("dialog .called text")).sorted() == ["Cotton candy", "Lemonade"]
    if way_out == "Close" { guest.choose(way_out) } else { tab.press(way_out) }
    expect not is_shown(guest) and tab.is_focused(show)
    expect guest.saved() == saved and tab.texts(css(".tally li")) == tally
  }

  guest.choose(show)
  guest.choose(plug("Unplug strip E"))
  expect tab.count(css(".jobs .done", showing: "Repair")) == 3
  expect not is_shown(guest) and not is_offered(guest) and tab.bounding_box("The street") == street
  expect tab.texts(css(".tally li")) == tally
}

test "it's offered just while some of the diagram is out of view, whatever has moved it" {
  set_time_limit(180s)
  guest = resume(:friday, 253, to_traced_call)
  tab = guest.tab
  expect tab.has_text(css(".call"), "Now choose a plug to pull.") and not is_offered(guest)
  for (height, is_cut_off) in [(450, true), (800, false), (450, true)] {
    guest.resize((1280, height))
    expect is_offered(guest) == is_cut_off
  }

  tab.scroll_by(css(".notebook"), 0.0, 150.0)
  wait(1s)
  expect not is_offered(guest)

  // On a phone she can scroll past its top, or drag the divider to make room.
  guest.resize((390, 844))
  tab.scroll_by(css(".notebook"), 0.0, 1000.0)
  wait(1s)
  expect is_offered(guest)
  tab.press_in(css("[role=separator]"), "home")
  tab.scroll_by(css(".notebook"), 0.0, -1000.0)
  wait(1s)
  expect not is_offered(guest)
}

// The bar takes the wheel's first turn, if it has to scroll too.
fn scroll_page(guest: Guest, distance: F64) {
  for _ in 0..2 {
    guest.tab.scroll_by(css(".bar"), 0.0, distance)
    wait(1s)
  }
}

test "it's offered when the notebook holds the diagram, but runs off a tiny window" {
  set_time_limit(120s)
  guest = resume(:friday, 253, to_traced_call)
  guest.resize((300, 290))
  scroll_page(guest, 1000.0)
  (diagram, notebook) = (css(".notebook .schematic"), css(".notebook"))
  distance = guest.tab.bounding_box(diagram).y - guest.tab.bounding_box(notebook).y
  guest.tab.scroll_by(notebook, 0.0, distance - 2.0)
  wait(1s)
  expect is_within(guest.tab.bounding_box(diagram), guest.tab.bounding_box(notebook))
  expect not is_offered(guest)
  scroll_page(guest, -1000.0)
  expect is_offered(guest)
}

test "the largest diagram is all in view with the call's names, in any window" {
  set_time_limit(180s)
  guest = resume(:sunday, 871, tracing_every_cord(:sunday, 871))
  guest.choose(show)
  for (width, height) in [
    (1280, 800), (1024, 720), (390, 844), (844, 390), (320, 568), (568, 320),
  ] {
    guest.resize((width, height))
    expect_all_in_view(guest, 18, width, height)
  }

  // It stays, even where the notebook would now do.
  guest.resize((1280, 1400))
  expect is_shown(guest) and not is_offered(guest)
}

test "a wrong pull closes it and is counted, and putting a plug back leaves it open" {
  set_time_limit(180s)
  guest = resume(:friday, 253, to_traced_call)
  tab = guest.tab
  guest.resize((390, 844))
  for strip in ["D", "E", "C"] {
    guest.choose(show)
    guest.choose(plug("Unplug strip {strip}"))
    expect not is_shown(guest)
  }

  expect guest.wrong_plugs() == "2 wrong plugs"
  guest.choose(show)
  expect tab.has_text(css(".request"), "Choose just one plug to leave out.")
  before = guest.saved()
  tab.click(css("dialog text", text: "Fortunes"))
  expect guest.saved() == before
  guest.choose(plug("Plug in strip D"))
  expect is_shown(guest)
  guest.choose(plug("Plug in strip E"))
  expect not is_shown(guest) and guest.hears().contains("Thank you")
}

test "it closes when another tab does the call, and doesn't come back with the next" {
  set_time_limit(120s)
  guest = resume(:saturday, 253, tracing_every_cord(:saturday, 253))
  guest.resize((390, 844))
  guest.choose(show)
  answer: List<Move> = [:touch_plug(guest.fair.calls[0].right_plug), :push_all_back]
  moves = tracing_every_cord(:saturday, 253) + answer
  save(guest.tab, :saturday, 253, moves)
  wait(1s)
  expect not is_shown(guest) and is_offered(guest)
}

test "the button fits beside all the others, with the call's names still in view" {
  set_time_limit(180s)
  moves = tracing(List.filled_by(26, i => 26 - i)) + [Move.pick_up(27), :touch_plug(1)]
  guest = resume(:sunday, 253, moves)
  for (width, height) in [(1280, 800), (390, 844), (844, 390), (320, 568), (568, 320)] {
    guest.resize((width, height))
    expect guest.tab.count(css(".bar-buttons button")) == 4

    // In the lowest window the street keeps its least height, so the bar has to scroll a little.
    if height == 320 { guest.tab.scroll_by(css(".bar"), 0.0, 20.0) }
    bar = guest.tab.bounding_box(css(".bar"))
    expect bar.y + bar.height <= F64(height)
    for box in guest.tab.bounding_boxes(css(".call, .bar-buttons button")) {
      expect is_within(box, bar)
    }
  }
}

test "the rest of a double press that opens or closes it makes no move" {
  set_time_limit(180s)
  guest = resume(:sunday, 253, tracing_every_cord(:sunday, 253))
  tab = guest.tab
  guest.resize((390, 844))
  before = guest.saved()
  tab.double_click(show)
  wait(1s)
  expect is_shown(guest) and guest.saved() == before
  target = plug("Unplug the popcorn machine")
  pixel = guest.middle_pixel(target)
  guest.choose("Close")
  for _ in 0..2 { tab.press("enter") }
  expect not is_shown(guest) and guest.saved() == before

  // A plug in the street is now just behind that one in the diagram.
  expect guest.scroll(center_of(guest.fair.plug_cell(2)), pixel).distance(pixel) < 2.0
  wait(1s)
  guest.choose(show)
  tab.double_click(target)
  wait(1s)
  expect not is_shown(guest) and tab.count(css(".plug.out")) == 1
  guest.click_pixel(pixel)
  expect tab.count(css(".plug.out")) == 2
}

test "a tap on a strip's letter or a stall's symbol pulls no plug beside it" {
  set_time_limit(180s)
  moves = moves_to_last_cord() + [Move.touch_plug(27)]
  guest = resume(:sunday, 253, moves)
  tab = guest.tab
  guest.resize((390, 844))
  guest.choose(show)
  before = guest.saved()
  for target in [css("dialog text", text: "E"), css("dialog [data-branch='22'] circle.body")] {
    guest.press(:finger, guest.middle_pixel(target))
    wait(1s)
    expect is_shown(guest) and guest.saved() == before

    // Nor does such a plug get the focus, where Enter would pull it.
    expect tab.count(css("dialog .schematic :focus")) == 0
  }

  guest.press(:finger, guest.middle_pixel(css("dialog [aria-label='Unplug strip E'] .plug-symbol")))
  expect tab.count(css(".jobs .done", showing: "Repair")) == 3
  wait(1s)
  guest.choose("Plug back in")
  expect tab.texts(css(".stars")) == ["★★★"]
}
