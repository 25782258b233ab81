import test_tabs { css, open_tab }
import ./helpers { pass_day, text, use }

with test_tabs

test "doing what the first goal says meets it, and brings the next" {
  tab = open_tab("/")
  expect text(tab, ".goal label") == "3 of 6 plots watered"
  use(tab, "barley", "E3 G4 D7")
  expect text(tab, ".goal p") == "Today's round will do it, and earn 20 baskets more."
  pass_day(tab)
  expect tab.has_text(css(".toast"), "A garden! The goal is met, and you have 20 baskets more.")
  expect text(tab, "#baskets, .goal label") == "57 baskets | 3 of 9 palms"
}
