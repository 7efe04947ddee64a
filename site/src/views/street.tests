import test_tabs { BrowserTab, css, open_tab, wait }

with test_tabs

fn left_edge(tab: BrowserTab) -> F64 { tab.bounding_box(css(".world")).x }

test "the street follows a drag, and stops following when the touch is interrupted" {
  tab = open_tab("/")
  wait(1s)
  before = left_edge(tab)
  tab.finger_down("The street", 400.0, 300.0)
  tab.finger_move("The street", 300.0, 300.0)
  expect left_edge(tab) == before - 100.0
  tab.cancel_touch()
  tab.point_at("The street", 100.0, 300.0)
  wait(1s)
  expect left_edge(tab) == before - 100.0
}

test "the wheel pans the street" {
  tab = open_tab("/")
  wait(1s)
  before = left_edge(tab)
  tab.scroll_by("The street", 60.0, 0.0)
  expect left_edge(tab) == before - 60.0
}
