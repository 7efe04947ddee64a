import test_tabs { css }
import ../helpers/games { carousel, popcorn, strip_a, strip_b, strip_e }
import ../helpers/guest { Guest, arrive, resume }
import ../rules/game { tracing }

with test_tabs

// Whether the plug of this node's cord touches that strip's bar in the diagram.
fn is_drawn_into(guest: Guest, node: Int, strip: Int) -> Bool {
  plug = guest.tab.bounding_box(css("[data-branch='{node}'] .plug-symbol"))
  bar = guest.tab.bounding_box(css("[data-branch='{strip}'] .body"))
  (plug.x - bar.x - bar.width).abs() < 3.0 and bar.y < plug.y < bar.y + bar.height - plug.height
}

test "each traced cord joins the diagram, in its own color and at its own strip" {
  guest = arrive()
  guest.tab.set_reduced_motion(true)
  expect guest.tab.texts(css(".branch [role=button] text"))
    == ["Popcorn", "Carousel", "Bouncy castle"]
  guest.choose("Otto's carousel")
  guest.click_plug(carousel)
  expect guest.tab.count(css(".plug-symbol.cord-green")) == 1
    and guest.tab.count(css(".powered")) == 0
  guest.click_plug(strip_a)
  expect guest.tab.texts(css(".powered [role=button] text")) == ["B", "A", "Carousel"]
  expect is_drawn_into(guest, carousel, strip_a) and is_drawn_into(guest, strip_a, strip_b)
  expect not is_drawn_into(guest, carousel, strip_b)
  expect guest.tab.texts(css(".done")) == ["Otto's carousel (done)"]
}

test "a plug in the diagram works the real one, and isn't counted as wrong" {
  guest = arrive()
  guest.choose("Help Mabel")
  guest.choose("Tug for a hint")
  guest.choose("Tug for a hint")
  guest.click_plug(carousel)
  guest.click_plug(popcorn)
  guest.choose("Help Otto")
  guest.choose("Unplug the popcorn machine")
  expect guest.dark_stalls().contains("Popcorn")
  guest.tab.press_in("Plug in the popcorn machine", "enter")
  expect not guest.dark_stalls().contains("Popcorn")
  expect guest.tab.texts(css(".tally li")) == ["1 of 15 cords", "1 wrong plug", "2 hints"]
}

test "on a phone the notebook goes below the street, and nothing spills over" {
  guest = arrive()
  guest.tab.resize(360, 740)
  guest.choose("Help Mabel")
  expect guest.tab.bounding_box(css(".notebook")).y > guest.tab.bounding_box(css(".talk")).y
  expect not guest.tab.overflows_horizontally(css("html, .talk, .notebook"))
}

test "on a small phone the notebook fits, either way up, and its longest name is whole" {
  guest = resume(:friday, 253, tracing([popcorn, strip_b]))
  tab = guest.tab
  for (width, height) in [(568, 320), (320, 568)] {
    guest.resize((width, height))
    (notebook, diagram) = (tab.bounding_box(css(".notebook")), tab.bounding_box(css(".schematic")))
    name = tab.bounding_box(css(".schematic text", text: "Bouncy castle"))
    expect notebook.x + notebook.width <= F64(width)
    expect name.x + name.width <= diagram.x + diagram.width <= notebook.x + notebook.width
    expect name.height >= 10.0
    expect not tab.overflows_horizontally(css("html, main, main > *, .notebook"))
  }
}

test "the sound stays off after a reload" {
  guest = arrive()
  guest.tab.click("Turn sound off")
  guest.tab.reload()
  expect guest.tab.is_visible("Turn sound on")
}

test "the socket can be found before the errands are done, which doesn't yet win" {
  guest = arrive()
  guest.choose("Help Mabel")
  guest.click_plug(popcorn)
  guest.choose("The one socket")
  for plug in [strip_b, strip_e] { guest.click_plug(plug) }
  expect guest.tab.texts(css(".done"))
    == ["Mabel's popcorn machine (done)", "The one socket (done)"]
  expect guest.tab.is_visible("Help Otto") and guest.tab.count(css(".finale")) == 0
}
