import test_tabs { css, open_tab }

with test_tabs

test "the first screen shows the camp" {
  tab = open_tab("/")
  expect (tab.count(css(".house")), tab.count(css(".bed")), tab.count(css(".palm"))) == (2, 3, 3)
}
