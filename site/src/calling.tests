// Repair calls, as they're played on the page.
import test_tabs { css, wait }
import ./helpers/games {
  cords_before_call, cords_for_call, cotton_candy, fortunes, ice_cream, lemonade, popcorn, strip_c,
  strip_d, strip_e, to_open_call, to_traced_call, tracing_every_cord,
}
import ./helpers/guest { Guest, arrive, resume, save }
import ./planner/planner { plan_fair }
import ./rules/cast { Evening }
import ./rules/game { Move, tracing }
import ./shapes/point { cell_size }
import ./story/speech

with test_tabs

const machines = "the cotton candy spinner and the crystal ball"
const signs: List<Text> = ["Cotton candy", "Fortunes"]
const job = "Repair {machines}"
const to_come = "A repair call, still to come"
const held_up = "A repair call is waiting, but a plug is still out. Plug back in to take it."

fn trace_cords(guest: Guest, cords: [Int]) {
  for node in cords {
    if guest.fair.appliance(node) is none {
      guest.choose("Go to {speech.name_of(guest.fair, node)}")
    } else {
      guest.click_stall(node)
    }

    guest.click_plug(node)
  }
}

// The notebook's lines after those of the errands and the socket.
fn calls_listed(guest: Guest) -> List<Text> {
  guest.tab.texts(css(".jobs li"))[guest.fair.errands.size + 1..]
}

fn holds(guest: Guest, node: Int) -> Bool {
  guest.tab.count(css("[data-branch='{node}'] .held")) == 1
}

fn sparking(guest: Guest) -> List<Text> { guest.tab.texts(css(".stall:has(.sparks) text")) }

fn marked(guest: Guest) -> List<Text> {
  guest.tab.texts(css(".called:has(.rays) [role=button] text"))
}

test "a call is listed without names, and opens in place of the win" {
  set_time_limit(180s)
  guest = arrive()
  tab = guest.tab
  tab.set_reduced_motion(true)
  expect calls_listed(guest) == [to_come] and tab.count(css(".call, .called, .sparks")) == 0
  trace_cords(guest, cords_before_call)
  for _ in 0..6 { tab.press_in("The street", "-") }
  expect tab.count(css(".finale")) == 0
  expect tab.bounding_box(css(".world")).width > 2.0 * tab.bounding_box("The street").width
  expect calls_listed(guest) == [job]
  expect tab.texts(css(".call")) == ["Sparks from {machines}! Trace both to the socket."]
  expect sparking(guest) == signs and marked(guest) == signs
  expect tab.count(css(".called .loose-end")) == 2
  for help in [".speech", ".caption"] { expect tab.has_text(css(help), "counts as a wrong plug") }

  tab.resize(390, 844)
  guest.choose("Trace the sparks")
  guest.click_middle_of_cord(cotton_candy)
  expect guest.hears().starts_with("That's the one") and tab.has_text(css(".call"), machines)
  expect tab.has_text(css(".speech"), "counts as a wrong plug")
}

test "the button and the notebook's line each lead through a call's cords, and no further" {
  set_time_limit(120s)
  (guest, lead) = (resume(:friday, 253, to_open_call), each("Trace the sparks", job))
  guest.choose(lead)
  expect holds(guest, cotton_candy)
  guest.click_plug(cotton_candy)
  guest.click_stall(lemonade)
  guest.choose(job)
  expect holds(guest, strip_c)
  guest.click_plug(strip_c)
  guest.choose(lead)
  expect holds(guest, fortunes)
  guest.click_plug(fortunes)
  expect guest.tab.texts(css(".call")) == ["Sparks from {machines}! Now choose a plug to pull."]

  before = guest.saved()
  guest.choose(job)
  expect guest.saved() == before and guest.tab.count(css(".bar-buttons button")) == 0
}

test "the right plug does the call, and plugging back in wins" {
  set_time_limit(120s)
  guest = resume(:friday, 253, to_traced_call)
  tab = guest.tab
  expect calls_listed(guest) == [job]
  guest.choose("Unplug strip C")
  for _ in 0..2 {
    expect guest.dark_stalls() == "Bouncy castle, Cotton candy, Fortunes, Hook a duck"
    expect tab.count(css(".stall.live")) == 6 and calls_listed(guest) == ["{job} (done)"]
    expect tab.texts(css(".talk h2")) == ["Noor and Madame Zora"]
      and guest.hears().contains("Thank")
    expect tab.count(css(".finale, .call")) == 0 and tab.has_text(css(".waiting"), "to win")
    tab.reload()
  }

  guest.choose("Plug back in")
  expect tab.texts(css(".stars")) == ["★★★"] and tab.is_visible("10 of 15 cords")
  expect sparking(guest) == [] and marked(guest) == []
}

test "a machine sparks only while it has power, but stays marked" {
  guest = resume(:friday, 253, to_traced_call)
  guest.choose("Unplug strip D")
  expect sparking(guest) == ["Cotton candy"] and marked(guest) == signs
  guest.choose("Plug back in")
  expect sparking(guest) == signs
}

test "sparks stay in their stalls and below the cords, and move unless motion is reduced" {
  set_time_limit(120s)
  guest = resume(:saturday, 253, tracing_every_cord(:saturday, 253))
  tab = guest.tab
  expect tab.count(css(".sparks")) == 2 and tab.count(css("#tangle .sparks")) == 0
  for node in [guest.fair.calls[0].first, guest.fair.calls[0].second] {
    (plot, name) = (guest.fair.fixtures[node].plot, guest.fair.appliance(node)?.name else "")
    sparks = guest.placement().patch_under(tab.bounding_box(css("[data-stall={name}] .sparks")))
    top_left = (sparks.middle - sparks.size / 2.0) / F64(cell_size)
    bottom_right = (sparks.middle + sparks.size / 2.0) / F64(cell_size)
    expect F64(plot.x) < top_left.x and bottom_right.x < F64(plot.x + plot.width)
    expect F64(plot.y) < top_left.y and bottom_right.y < F64(plot.y + plot.height)
  }

  // A spark that's animated is almost never at its full size, whatever the browser's clock says.
  guest.choose("Go to the Ferris wheel")
  still = tab.bounding_boxes(css(".moving .flicker"))
  for is_reduced in [false, true] {
    tab.set_reduced_motion(is_reduced)
    wait(200ms)
    expect (tab.bounding_boxes(css(".moving .flicker")) == still) == is_reduced
  }
}

test "wrong plugs are counted and explained, and the right one has to be out alone" {
  set_time_limit(120s)
  guest = resume(:friday, 253, to_traced_call)
  guest.choose("Unplug strip D")
  expect guest.wrong_plugs() == "1 wrong plug"
  expect guest.hears() == "Wrong plug! It doesn't feed the cotton candy spinner."
  guest.choose("Plug in strip D")
  guest.choose("Unplug strip E")
  expect guest.wrong_plugs() == "2 wrong plugs"
  expect guest.hears().ends_with("feeds more stalls than it needs to.")
  guest.choose("Unplug strip C")
  expect guest.wrong_plugs() == "2 wrong plugs" and calls_listed(guest) == [job]
  expect guest.tab.has_text(css(".call"), "Choose just one plug to leave out.")
  guest.click_plug(strip_e)
  expect calls_listed(guest) == ["{job} (done)"]
  guest.choose("Plug back in")
  expect guest.tab.texts(css(".stars")) == ["★★☆"]
}

test "the right plug is free before the tracing, and the last cord then does the call" {
  set_time_limit(120s)
  guest = resume(:friday, 253, to_open_call)
  for cords in [cords_for_call[..0], cords_for_call[..2]] {
    trace_cords(guest, cords)
    guest.click_plug(strip_c)
    expect guest.wrong_plugs() == "0 wrong plugs" and calls_listed(guest) == [job]
    expect guest.tab.texts(css(".talk h2")) == ["Hattie"]
      and guest.hears().contains("finish tracing")
    if cords.is_empty() { guest.click_plug(strip_c) }
  }

  trace_cords(guest, [fortunes])
  expect guest.wrong_plugs() == "0 wrong plugs" and calls_listed(guest) == ["{job} (done)"]
}

test "the right plug is still wrong if she takes it for the end of her cord" {
  guest = resume(:friday, 253, to_open_call)
  guest.choose("Trace the sparks")
  guest.click_plug(strip_c)
  expect guest.wrong_plugs() == "1 wrong plug"
  expect guest.hears()
    == "Wrong plug! It isn't your cord's. Please finish tracing both machines to the socket."
}

test "a plug that's out holds up the call, even the right one" {
  set_time_limit(120s)
  guest = resume(:friday, 253, tracing(cords_for_call + cords_before_call[..6]))
  guest.choose("Unplug strip C")
  expect not guest.tab.is_visible(held_up)
  trace_cords(guest, [strip_d])
  expect calls_listed(guest) == [to_come] and guest.tab.is_visible(held_up)
  guest.choose("Unplug strip B")
  expect guest.wrong_plugs() == "0 wrong plugs"
  guest.choose("Plug back in")
  expect calls_listed(guest) == [job] and not guest.tab.is_visible(held_up)
  guest.click_stall(lemonade)
  guest.click_plug(ice_cream)
  expect guest.wrong_plugs() == "1 wrong plug"
}

test "each call is named only once the last one's plug is back in" {
  set_time_limit(180s)
  evening = each(Evening.saturday, :sunday)
  calls: List<(Text, Text)> = if evening == :saturday {
    [
      ("the Ferris wheel and the popcorn machine", "G"),
      ("the bouncy castle and the duck pond pump", "B"),
    ]
  } else {
    [
      ("the bubble machine and the crystal ball", "G"),
      ("the carousel and the Ferris wheel", "J"),
      ("the cotton candy spinner and the lemon squeezer", "E"),
    ]
  }

  guest = resume(evening, 253, tracing_every_cord(evening, 253))
  var lines: List<Text> = calls.map(_ => to_come)
  for i, (names, strip) in calls {
    lines[i] = "Repair {names}"
    expect calls_listed(guest) == lines and guest.tab.has_text(css(".call"), names)
    guest.choose("Unplug strip {strip}")
    lines[i] += " (done)"
    expect calls_listed(guest) == lines and guest.tab.count(css(".call")) == 0
    expect guest.tab.is_visible(held_up) == (i + 1 < calls.size)
    guest.choose("Plug back in")
  }

  expect guest.tab.texts(css(".stars")) == ["★★★"]
}

test "a Sunday with only two calls lists two, and can be won" {
  set_time_limit(120s)
  guest = resume(:sunday, 262, tracing_every_cord(:sunday, 262))
  expect calls_listed(guest).size == 2
  for call in guest.fair.calls {
    guest.click_plug(call.right_plug)
    guest.choose("Plug back in")
  }

  expect guest.tab.texts(css(".stars")) == ["★★★"]
}

test "a game from before there were calls is won without them, until she starts over" {
  set_time_limit(180s)
  traced = each(7, 1)
  guest = resume(:friday, 253, tracing(cords_before_call[..traced]), era: :before_calls)
  if traced == 7 { guest.choose("See it all") }
  for node in cords_before_call[traced..] {
    guest.tab.reload()
    trace_cords(guest, [node])
  }

  expect guest.tab.texts(css(".stars")) == ["★★★"] and calls_listed(guest) == []
  guest.choose("Friday on street 253")
  guest.choose("Start over")
  expect calls_listed(guest) == [to_come]
  guest.tab.reload()
  expect calls_listed(guest) == [to_come]
}

test "opening another fair from an earlier game has calls" {
  guest = resume(:friday, 253, to_open_call, era: :before_calls)
  guest.choose("See it all")
  guest.choose("On to Saturday")
  guest.choose("Go on")
  expect guest.tab.texts(css(".to-come")) == [to_come, to_come]
}

test "both names stay in view on any phone, and on most the street doesn't shift as she works" {
  set_time_limit(180s)
  (width, height, is_steady) = each(
    (1280, 800, true),
    (390, 844, true),
    (844, 390, true),
    (320, 568, false),
    (568, 320, false),
  )
  guest = resume(:friday, 253, to_open_call)
  tab = guest.tab
  guest.resize((width, height))
  street = tab.bounding_box("The street")
  var moves = to_open_call
  for move in [
    Move.pick_up(cotton_candy),
    :feel(cotton_candy, 9),
    :touch_plug(strip_c),
    :touch_plug(popcorn),
    :push_all_back,
  ] + tracing(cords_for_call) {
    moves.push(move)
    save(tab, :friday, 253, moves)
    (names, bar) = (tab.bounding_box(css(".call")), tab.bounding_box(css(".talk")))
    expect tab.has_text(css(".call"), machines)
      and not tab.overflows_horizontally(css("html, .talk"))
    expect 0.0 < bar.y < names.y and names.y + names.height < bar.y + bar.height <= F64(height)
    if is_steady { expect tab.bounding_box("The street") == street }
  }
}

test "a double click that puts a plug back in the diagram doesn't pull it again during a call" {
  guest = resume(:friday, 253, to_traced_call)
  guest.choose("Unplug strip D")
  guest.tab.double_click("Plug in strip D")
  expect guest.wrong_plugs() == "1 wrong plug" and guest.dark_stalls() == ""
  wait(1s)
  guest.choose("Unplug strip D")
  expect guest.wrong_plugs() == "2 wrong plugs"
}
