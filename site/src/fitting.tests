// Whatever the window's shape, nothing is cut off at its sides.
import test_tabs { BrowserTab, css, wait }
import ./helpers/games { winning }
import ./helpers/guest { resume }
import ./rules/game { Move, tracing }

with test_tabs

const parts = "#street, .locator, .verdict, .speech, .notebook, .schematic, .tally li, button"
const containers = "html, main, main > *, .talk, .bar-buttons, .notebook, dialog"

// The widths of real phones, and those on each side of where the layout has to change.
const widths = [320, 360, 479, 480, 568, 620, 639, 640, 719, 720, 1024]

fn expect_to_fit(tab: BrowserTab, width: Int) {
  for box in tab.bounding_boxes(css(parts)) {
    expect 0.0 <= box.x and box.x + box.width <= F64(width)
  }

  expect not tab.overflows_horizontally(css(containers))
}

// The states that need the most room.
type Scene = three_buttons | finale | dialog | wide_street | wide_notebook

test "the street, the buttons and the notebook fit across any window from 320 px up" {
  set_time_limit(180s)
  scene = each(Scene.all)
  moves: List<Move> = if scene == :finale {
    winning(:sunday, 871)
  } else {
    [:pick_up(21), :tug, :touch_plug(1)]
  }

  tab = resume(:sunday, 871, moves).tab
  divider = css("[role=separator]")
  match scene {
    :three_buttons => expect tab.count(css(".bar-buttons button")) == 3
    :finale => tab.click("See it all")
    :dialog => tab.click("Sunday on street 871")
    :wide_street => tab.press_in(divider, "end")
    :wide_notebook => tab.press_in(divider, "home")
  }

  for is_upright in [false, true] {
    for width in widths {
      tab.resize(width, if is_upright { width * 16 / 9 } else { width * 9 / 16 })
      wait(100ms)
      expect_to_fit(tab, width)
    }
  }
}
