// A game is saved as it's played, and any save that was ever written still opens.
import test_tabs { css, open_blank_tab, open_tab, wait }
import ./helpers/games { popcorn }
import ./helpers/guest { arrive, resume_exactly, save }
import ./shapes/point { Point }

with test_tabs

const first_fair = "Friday on street 253"

test "a reload keeps her diagram, and returns to her place" {
  guest = arrive()
  guest.choose("Help Mabel")
  guest.click_plug(popcorn)
  guest.choose("Help Otto")
  guest.tab.reload()
  wait(2s)
  expect guest.tab.texts(css(".done")) == ["Mabel's popcorn machine (done)"]
  expect guest.sees(".place") and guest.sees("[data-stall=carousel]")
}

// This has each kind of move, as it's saved today, in a game from before there were calls. If it
// fails, players' saves have changed too.
test "a saved game still means what it did" {
  moves = """
    [\{"pick_up":16}, \{"touch_plug":16}, \{"pick_up":12}, \{"touch_plug":5}, "push_all_back",
    \{"touch_plug":12}, \{"touch_plug":4}, \{"pick_up":21}, \{"feel":[21,20]}, "tug",
    \{"touch_plug":10}]
    """
  guest = resume_exactly(`{"evening":"sunday","number":871,"moves":` + moves + "}")
  tab = guest.tab
  expect tab.texts(css(".done")) == ["Mabel's popcorn machine (done)", "Gus's Ferris wheel (done)"]
  expect tab.texts(css(".tally li")) == ["3 of 27 cords", "2 wrong plugs", "1 hint"]
  expect guest.hears() == "Wrong plug! You've put out the tube man!"
  expect guest.dark_stalls()
    == "Bouncy castle, Carousel, Cotton candy, Doughnuts, Hook a duck, Ice cream"
  expect tab.count(css("[data-stall=tube_man]:not(.live)")) == 1  // He has no sign to list.
  ring = ["cx", "cy"].filter_map(name => tab.attribute(css(".place"), name)?.to_float())
  expect Point { x: ring[0], y: ring[1] }.cell() == guest.fair.cord(21).cells[32]
}

// This game is from before there were calls too.
test "a save holds only moves, so one that was won in the dark, by guessing, is judged afresh" {
  moves = """
    [\{"pick_up":11}, \{"feel":[13,20]}, \{"touch_plug":11}, \{"pick_up":2}, \{"touch_plug":2},
    \{"touch_plug":1}, \{"pick_up":13}, \{"touch_plug":13}, \{"touch_plug":5}, \{"pick_up":14},
    \{"touch_plug":14}, \{"touch_plug":1}, \{"touch_plug":4}]
    """
  guest = resume_exactly(`{"evening":"friday","number":253,"moves":` + moves + "}")
  expect guest.tab.texts(css(".tally li")) == ["7 of 15 cords", "0 wrong plugs", "1 hint"]
  expect guest.tab.count(css(".waiting")) == 1
  guest.choose("Plug back in")
  expect guest.tab.texts(css(".stars")) == ["★★☆"]
}

test "a new game is saved as having calls, and an earlier one never gains them as it's played" {
  tab = open_tab("/")
  tab.click("Help Mabel")
  expect tab.stored(:local, "game")?.contains(`"has_calls":true`) == true
  save(tab, :friday, 253, [], era: :before_calls)
  tab.click("Otto's carousel")
  expect tab.stored(:local, "game")?.contains(`"has_calls":true`) == false
  tab.click(first_fair)
  tab.click("Start over")
  expect tab.stored(:local, "game")?.contains(`"has_calls":true`) == true
}

test "the game goes on when nothing can be saved" {
  guest = arrive()
  guest.tab.set_storage_full(true)
  guest.choose("Help Mabel")
  guest.click_plug(popcorn)
  expect guest.hears().starts_with("That plug had worked loose.")
}

test "a save that can't be read gives the first fair" {
  tab = open_blank_tab()
  tab.store(:local, "game", `{"number": -4}`)
  tab.visit("/")
  expect tab.is_visible(first_fair)
}
