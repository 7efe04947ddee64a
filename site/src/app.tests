import test_tabs { css, open_tab }
import ./helpers/games { carousel, cotton_candy, popcorn, strip_b, strip_c, strip_e }
import ./helpers/guest { arrive }

with test_tabs

const dark_at_first = "Bouncy castle, Carousel, Fortunes, Popcorn, The Ohms"

test "Friday has ten stalls and five strips, each with a cord and a plug" {
  tab = open_tab("/")
  expect tab.count(css(".strip")) == 5 and tab.count(css(".stall")) == 10
  expect tab.count(css("[data-cord]")) == 15 and tab.count(css(".plug")) == 15
}

// This is the example in README.md.
test "finding Mabel's plug lights her stall, and takes the player back to see it" {
  guest = arrive()
  expect guest.dark_stalls() == dark_at_first and guest.sees("[data-stall=wheel]")
  guest.choose("Help Mabel")
  expect guest.hears().ends_with("It's the green cord.") and guest.sees("[data-stall=popcorn]")
  expect guest.tab.count(css(".cord-green[data-cord='{popcorn}']")) == 1
  guest.click_plug(popcorn)
  expect guest.hears() == "That plug had worked loose. Listen to it pop! The first bag is yours."
  expect guest.tab.texts(css(".done")) == ["Mabel's popcorn machine (done)"]
  expect guest.dark_stalls() == "Bouncy castle, Carousel, Fortunes, The Ohms"
  expect guest.sees("[data-stall=popcorn]")
}

test "a wrong plug darkens what's beyond it, until it's plugged back in" {
  guest = arrive()
  guest.choose("Help Mabel")
  guest.click_plug(strip_c)
  expect guest.hears()
    == "Wrong plug! You've put out the cotton candy spinner and the duck pond pump!"
  expect guest.tab.texts(css(".stall.live text")) == ["Ice cream", "Lemonade", "Ferris wheel"]
  expect guest.tab.texts(css(".strip.live")) == ["E", "B"] and guest.sees(".plug.out")
  expect guest.tab.count(css(".locator .lit")) == 3
  expect guest.tab.count(css("[fill='url(#lamplight)']")) == 3
  guest.choose("Plug back in")
  expect guest.dark_stalls() == dark_at_first and guest.tab.count(css(".plug.out")) == 0
}

test "the plug in the socket darkens everything" {
  guest = arrive()
  guest.click_plug(strip_e)
  expect guest.tab.count(css(".stall.live, .strip.live")) == 0
  guest.click_plug(strip_e)
  expect guest.dark_stalls() == dark_at_first
}

test "a double click on the right plug doesn't pull it out again" {
  guest = arrive()
  guest.choose("Help Mabel")
  guest.click_plug(popcorn, times: 2)
  expect guest.hears().starts_with("That plug had worked loose.")

  // Nor does it call off the trip back to the stall.
  (stall, frame) =
    (guest.tab.bounding_box(css("[data-stall=popcorn]")), guest.tab.bounding_box("The street"))
  expect (stall.x + stall.width / 2.0 - frame.width / 2.0).abs() < 5.0
}

test "a double click doesn't press the button that takes the first one's place" {
  guest = arrive()
  guest.tab.point_at("Help Mabel", 40.0, 4.0)
  guest.tab.double_click("Help Mabel")
  expect guest.tab.is_visible("0 hints")
  guest.tab.double_click("Tug for a hint")
  expect guest.tab.is_visible("2 hints")
}

test "random clicks, keys and reloads break nothing" {
  set_time_limit(180s)
  arrive().tab.run_random_steps(40)
}

test "she can mark her place, stray onto another cord, and come back" {
  guest = arrive()
  guest.click_stall(popcorn)
  guest.click_cord(popcorn, 64)
  expect guest.hears() == "That's the one, as far as the ring. Keep going!"
  guest.click_cord(carousel, 5)
  expect guest.hears() == "That one is green too, but it's a different cord. That cost you a hint."
  guest.tab.scroll_by("The street", -2000.0, 0.0)
  expect not guest.sees(".place")
  guest.choose("My place")
  expect guest.sees(".place") and guest.sees("[data-strip=B]")
}

test "each click on another cord of her color costs a hint, and leaves her place alone" {
  set_time_limit(120s)
  guest = arrive()
  tab = guest.tab
  guest.click_stall(popcorn)
  expect tab.has_text(css(".hint"), "Clicking another green cord can cost a hint.")
  guest.click_middle_of_cord(popcorn)
  place = ["cx", "cy"].map(name => tab.attribute(css(".place"), name))
  guest.click_middle_of_cord(strip_b)
  expect guest.hears() == "That one is blue. You're following the green one."
  expect tab.is_visible("0 hints")
  for tally in ["1 hint", "2 hints"] {
    guest.click_middle_of_cord(carousel)
    expect tab.is_visible(tally) and guest.hears().ends_with("That cost you a hint.")
  }

  expect ["cx", "cy"].map(name => tab.attribute(css(".place"), name)) == place
  expect tab.count(css("[data-branch='{popcorn}'] .held")) == 1
}

test "a click on a traced cord of her color is free" {
  guest = arrive()
  guest.click_stall(popcorn)
  guest.click_plug(popcorn)
  guest.click_stall(carousel)
  guest.click_middle_of_cord(popcorn)
  expect guest.hears() == "That one is green too, but it's a different cord."
  expect guest.tab.is_visible("0 hints")
}

test "tugs alone lead to the plug" {
  guest = arrive()
  guest.choose("Help Mabel")
  for _ in 0..6 { guest.tab.click("Tug for a hint") }
  guest.choose("Try this plug")
  expect guest.hears().starts_with("That plug had worked loose.")
}

test "a stall that has power can be traced too" {
  guest = arrive()
  guest.click_stall(cotton_candy)
  guest.click_plug(cotton_candy)
  expect guest.hears() == "That's the plug, in strip C. Now follow the pink cord from strip C."
}
