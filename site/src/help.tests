// The dialog "How to play".
import test_tabs { BrowserTab, css, open_tab }

with test_tabs

fn open_help() -> BrowserTab {
  tab = open_tab("/")
  tab.click("How to play")
  tab
}

test "the game's keys do nothing while the help is open" {
  tab = open_help()
  expect tab.is_visible("The keeper's rules")
  tab.press("p")
  tab.click("Back to the oasis")
  expect tab.is_visible("Open the spring")
}

test "the help says that the keeper tries just one order" {
  tab = open_help()
  expect tab.has_text(
    css("dialog"),
    "The keeper goes down the line once, and may refuse work that a different order would have allowed.",
  )
}

test "the help explains sluices" {
  tab = open_help()
  expect tab.is_visible("Sluices") and tab.has_text(css("dialog"), "Each change costs 2 baskets.")
}

test "the help mentions the buttons" {
  tab = open_help()
  expect tab.has_text(css("dialog"), "Water G7 today")
}
