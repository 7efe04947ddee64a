import test_tabs { css, open_tab }

with test_tabs

test "Friday has five strips, and a cord and a plug for each strip and stall" {
  tab = open_tab("/")
  expect tab.count(css(".strip")) == 5 and tab.count(css(".stall")) == 10
  expect tab.count(css("[data-cord]")) == 15 and tab.count(css(".plug")) == 15
}
