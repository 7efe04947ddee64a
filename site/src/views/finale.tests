import test_tabs { css, wait }
import ../playing { arrive, carousel, castle, popcorn, strip_a, strip_b, strip_d, strip_e }

with test_tabs

test "a whole evening: three errands, the socket, the view of it all, and on to Saturday" {
  set_time_limit(180s)
  guest = arrive()
  tab = guest.tab
  for _ in 0..4 { tab.press_in("The street", "-") }
  expect tab.bounding_box(css(".world")).width > 2.0 * tab.bounding_box("The street").width

  guest.choose("Help Mabel")
  guest.click_plug(popcorn)
  guest.choose("Help Otto")
  for plug in [carousel, strip_a] { guest.click_plug(plug) }
  guest.choose("Help Priya")
  for plug in [castle, strip_d] { guest.click_plug(plug) }
  expect guest.dark_stalls() == "" and tab.count(css(".finale")) == 0
  guest.choose("Find the socket")
  for plug in [strip_b, strip_e] { guest.click_plug(plug) }
  wait(2s)
  expect tab.is_visible("Friday is saved!") and tab.texts(css(".stars")) == ["★★★"]
  expect tab.bounding_box(css(".world")).width <= tab.bounding_box("The street").width

  guest.choose("Pull the big plug")
  expect guest.hears() == "You've put out the whole fair!"
    and tab.count(css(".stall.live, .burst")) == 0
  guest.choose("Plug back in")
  expect guest.dark_stalls() == "" and tab.count(css(".burst")) == 6

  // She can come back down to finish her diagram.
  guest.choose("Go to strip C")
  expect tab.count(css(".finale")) == 0 and guest.sees(".place")
  guest.choose("See it all")
  guest.choose("On to Saturday")
  expect tab.is_visible("Saturday on street 253") and tab.count(css(".stall")) == 14
}
