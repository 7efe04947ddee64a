import test_tabs { css }
import ../helpers/games {
  ice_cream, lemonade, popcorn, strip_e, to_done_call, to_open_call, to_traced_call, to_win,
}
import ../helpers/guest { Guest, resume, save }
import ../rules/game { Move }

with test_tabs

const holding: List<Move> = [:pick_up(lemonade)]
const at_plug: List<Move> = [:pick_up(lemonade), :feel(lemonade, 999)]
const pulled: List<Move> = [:touch_plug(ice_cream)]

// The bar's buttons in order, with a star on each that stands out.
fn bar_after(guest: Guest, moves: [Move]) -> Text {
  save(guest.tab, :friday, 253, moves)
  primary = guest.tab.texts(css(".bar-buttons .primary"))
  guest.buttons().map(label => if primary.has(label) { "{label}*" } else { label }).join(", ")
}

test "until she wins, the bar offers to plug back in, and then help with her cord or her next job" {
  set_time_limit(120s)
  guest = resume(:friday, 253, [])
  expect bar_after(guest, []) == "Help Mabel*"
  expect bar_after(guest, pulled) == "Plug back in*, Help Mabel"
  expect bar_after(guest, holding) == "Tug for a hint, My place"
  expect bar_after(guest, at_plug) == "Try this plug*, My place"
  expect bar_after(guest, at_plug + pulled) == "Plug back in*, Try this plug*, My place"
  expect bar_after(guest, to_open_call) == "Trace the sparks*"
  expect bar_after(guest, to_traced_call) == ""
  expect bar_after(guest, to_done_call) == "Plug back in*"
  guest.resize((1280, 450))
  expect bar_after(guest, to_traced_call) == "Show the diagram"
  expect bar_after(guest, to_traced_call + holding + pulled)
    == "Plug back in*, Tug for a hint, My place, Show the diagram"
}

test "once she has won, the bar always offers to go on, and helps with a cord only from close by" {
  set_time_limit(120s)
  guest = resume(:friday, 253, to_win)
  expect bar_after(guest, to_win) == "Pull the big plug, See it all*, On to Saturday"
  expect bar_after(guest, to_win + pulled) == "Plug back in*, On to Saturday"
  expect bar_after(guest, to_win + holding + pulled)
    == "Plug back in*, On to Saturday, Tug for a hint, My place"
  expect bar_after(guest, to_win + at_plug)
    == "See it all*, On to Saturday, Try this plug*, My place"

  guest.choose("See it all")
  for hand in [at_plug, holding, []] {
    expect bar_after(guest, to_win + hand) == "Pull the big plug, See it all, On to Saturday*"
    expect bar_after(guest, to_win + hand + pulled) == "Plug back in*, On to Saturday"
  }
}
