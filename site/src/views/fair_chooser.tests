import test_tabs { css, open_blank_tab, open_tab, wait }
import ../helpers/games { popcorn }
import ../helpers/guest { Era, arrive, resume, save }
import ../rules/cast { Evening }
import ../rules/game { tracing }

with test_tabs

const first_fair = "Friday on street 253"

test "opening another fair clears the notebook, in every tab" {
  set_time_limit(120s)
  guest = arrive()
  guest.choose("Help Mabel")
  guest.choose("Tug for a hint")
  other = open_tab("/")
  other.click(first_fair)
  other.click("Sunday")
  other.type("Street number", "12")
  other.click("Open the fair")
  for tab in [guest.tab, other] {
    expect tab.is_visible("Sunday on street 12") and tab.count(css(".stall")) == 18
    expect tab.texts(css(".tally li")) == ["0 of 27 cords", "0 wrong plugs", "0 hints"]
  }
}

test "opening the fair that she's playing keeps her game, and only Start over clears it" {
  set_time_limit(120s)
  guest = arrive()
  tab = guest.tab
  guest.choose("Help Mabel")
  guest.click_plug(popcorn)
  guest.choose(first_fair)
  expect tab.has_text(css(".outcome"), "keeps your notebook")
  guest.choose("Open the fair")
  expect tab.is_visible("1 of 15 cords") and not tab.is_visible("Choose a fair")

  guest.choose(first_fair)
  guest.choose("Saturday")
  expect not tab.is_visible("Start over") and tab.has_text(css(".outcome"), "clears your notebook")
  guest.choose("Friday")
  guest.choose("Start over")
  expect tab.is_visible("0 of 15 cords") and not tab.is_visible("Choose a fair")
}

test "the same evening on another street is another fair" {
  guest = resume(:friday, 253, [:pick_up(popcorn), :tug])
  tab = guest.tab
  guest.choose(first_fair)
  tab.type("Street number", "254")
  expect not tab.is_visible("Start over") and tab.has_text(css(".outcome"), "clears your notebook")
  tab.press("enter")
  expect tab.is_visible("Friday on street 254") and tab.is_visible("0 hints")
}

test "the dialog warns as soon as another tab has left the fair that's chosen" {
  guest = arrive()
  guest.choose(first_fair)
  save(guest.tab, :sunday, 12, [])
  expect not guest.tab.is_visible("Start over")
  expect guest.tab.has_text(css(".outcome"), "clears your notebook")
}

type Detour = straight | by_evening | by_street
type Exit = open_button | enter | enter_in_field | stay_here | escape

test "with her own fair chosen, no ordinary way out of the dialog touches her game" {
  set_time_limit(180s)
  (tab, evening) = (open_blank_tab(), each(Evening.friday, :saturday))
  save(tab, evening, 253, [:pick_up(11), :tug], era: each(Era.all))
  tab.visit("/")
  before = tab.stored(:local, "game")
  for detour in Detour.all {
    for exit in Exit.all {
      tab.click("{evening.title} on street 253")
      match detour {
        :straight => {}
        :by_evening => for title in ["Sunday", evening.title] { tab.click(title) }
        :by_street => for number in ["25", "253"] { tab.type("Street number", number) }
      }

      expect tab.is_visible("Choose a fair")
      match exit {
        :open_button => tab.click("Open the fair")
        :enter => tab.press("enter")
        :enter_in_field => tab.press_in("Street number", "enter")
        :stay_here => tab.click("Stay here")
        :escape => tab.press("escape")
      }

      wait(1s)
      expect tab.stored(:local, "game") == before and not tab.is_visible("Choose a fair")
    }
  }
}

test "she can go back to a smaller fair while holding a cord" {
  tab = open_blank_tab()
  tab.store(:local, "game", `{"evening": "sunday", "number": 5, "moves": [{"pick_up": 27}]}`)
  tab.visit("/")
  expect tab.count(css(".place")) == 1
  tab.click("Sunday on street 5")
  tab.click("Friday")
  tab.click("Open the fair")
  expect tab.count(css(".stall")) == 10 and tab.count(css(".branch")) == 3
}

test "a number that's out of range opens nothing, and leaving the dialog changes nothing" {
  guest = arrive()
  guest.choose("Help Mabel")
  guest.tab.click(first_fair)
  guest.tab.click("Saturday")
  guest.tab.type("Street number", "1000")
  expect guest.tab.is_disabled("Open the fair")
  guest.tab.click("Stay here")
  expect guest.tab.is_visible(first_fair) and guest.tab.count(css(".place")) == 1
}

test "Surprise me only fills in a street's number" {
  set_time_limit(120s)
  guest = resume(:friday, 253, tracing([popcorn]))
  before = guest.saved()
  guest.choose(first_fair)
  var numbers = Set<Int>()
  for _ in 0..20 {
    guest.tab.click("Surprise me")
    number = guest.tab.value("Street number").to_int() else panic("it's a number")
    expect 1 <= number <= 999
    numbers.add(number)
  }

  expect numbers.size > 1
  guest.choose("Stay here")
  expect guest.saved() == before and not guest.tab.is_visible("Choose a fair")
}
