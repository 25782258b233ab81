// The tools' prices, and Undo.
import test_tabs { BrowserTab, css, open_tab }
import ./helpers { about, open_game, text, use }
import ./rules/moves { after_moves }

with test_tabs

// The tools that match a selector, each with any price that it shows.
fn tools(tab: BrowserTab, selector: Str) -> Text {
  text(tab, ".tool{selector}").replace(" baskets", "")
}

test "each tool shows its price, which is marked once it can't be paid" {
  tab = open_tab("/")
  expect tools(tab, "")
    == "Look | Channel 3 | Barley 10 | Roses 16 | Melons 24 | Palm 6 | House 30 | Clear | Sluice 2 | Undo"
  expect tools(tab, ":has(.too-dear)") == ""
  use(tab, "melons", "E3")
  expect text(tab, "#baskets") == "16 baskets"
  expect tools(tab, ":has(.too-dear)") == "Melons 24 | House 30"
}

test "a house's price follows the number of houses, and a family that left can come back" {
  tab = open_game(after_moves(:cliff, ""))
  use(tab, "house", "H7 H6")
  expect tools(tab, "#tool-house") == "House 60"
  use(tab, "clear", "H7")
  expect tools(tab, "#tool-house") == "House 45"
  use(tab, "house", "H9")
  expect text(tab, "#baskets") == "880 baskets"
  expect about(tab, "H9") == "H9: The Chaoui house. They tend 0 of a possible 4 plots."
}

test "Undo goes back 100 steps, and no further" {
  set_time_limit(120s)
  tab = open_game(after_moves(:cliff, ""))
  use(tab, "channel", "G4")
  for _ in 0..50 {
    for tool in ["clear", "channel"] { use(tab, tool, "G4") }
  }

  expect text(tab, "#baskets") == "847 baskets"
  for _ in 0..100 { tab.click("Undo") }
  expect tab.is_disabled("Undo") and text(tab, "#baskets") == "997 baskets"
  expect about(tab, "G4").starts_with("G4: A channel")
}
