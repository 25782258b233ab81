import test_tabs { css, open_tab, wait }
import ./helpers { about, open_game, pass_day, text, use }
import ./rules/sample_oases { great_oasis }

with test_tabs

test "a new oasis starts afresh, even in the middle of a day" {
  tab = open_tab("/")
  pass_day(tab)
  use(tab, "barley", "E3")
  for button in ["Open the spring", "New oasis", "The Crossing", "Begin"] { tab.click(button) }
  wait(20s)
  expect text(tab, "#day, #baskets, #clock") == "Day 1 | 40 baskets | 06:00"
  expect about(tab, "E5") == "E5: The spring." and tab.is_disabled("Undo")
}

test "thinking better of a new oasis keeps the old one" {
  tab = open_tab("/")
  use(tab, "barley", "E3")
  for button in ["New oasis", "The Gorge", "Stay here"] { tab.click(button) }
  expect text(tab, "#baskets") == "30 baskets" and tab.count(css("dialog")) == 0
}

test "the last goal is celebrated once, and the game goes on" {
  oasis = great_oasis(:cliff).tomorrow()
  tab = open_game(oasis)
  pass_day(tab)
  expect text(tab, "#feast").starts_with(
    "In {oasis.day} days, a camp has become 28 gardens under 56 palms, and home to 8 families."
  )
  tab.click("Keep tending it")
  pass_day(tab)
  expect tab.count(css("#feast")) == 0 and text(tab, ".goal p").starts_with("Every goal is met.")
}

test "after the last goal, the player can look at other lands and still stay" {
  tab = open_game(great_oasis(:cliff).tomorrow())
  pass_day(tab)
  before = (text(tab, "#day, #baskets"), tab.stored(:local, "oasis"))
  expect text(tab, "dialog h2") == "A great oasis"
  tab.click("Try another land")
  expect text(tab, "dialog h2") == "Found a new oasis"
  tab.click("Stay here")
  expect tab.count(css("dialog")) == 0
  expect (text(tab, "#day, #baskets"), tab.stored(:local, "oasis")) == before
}
