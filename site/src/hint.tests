import test_tabs { BrowserTab, css, open_tab }
import ./helpers { text, use }

with test_tabs

fn hint_at(tab: BrowserTab, tool: Str, cell: Str) -> Text {
  use(tab, tool, "")
  tab.focus(css("#cell-{cell}"))
  text(tab, "#hint")
}

test "pointing at a plot offers a new crop, or its clearing" {
  tab = open_tab("/")
  expect hint_at(tab, "melons", "F3")
    == "Sow melons in place of the barley, for 24 baskets. Harvest: 15 → 19. To spare: 18 h 10 min → 16 h 50 min."
  expect hint_at(tab, "clear", "F3")
    == "Clear this square. Harvest: 15 → 11. Filling: 1 h 30 min → 1 h. To spare: 18 h 10 min → 19 h 28 min."
}

test "where work would be refused, the hint describes the square and adds a reason that isn't plain" {
  tab = open_tab("/")
  expect hint_at(tab, "barley", "A1") == "Rock."
  expect hint_at(tab, "barley", "G7")
    == "Silt, where a crop gives twice as much. A plot needs a channel beside it."
  expect hint_at(tab, "clear", "F2")
    == "The Amrani house. They tend 1 of a possible 4 plots. That family still has plots to tend."
}

test "while the round is paused, the hint offers no work" {
  tab = open_tab("/")
  for button in ["Open the spring", "Pause"] { tab.click(button) }
  expect text(tab, "#doing") == "Filling the dry channel at D3, until 06:15."
  expect hint_at(tab, "barley", "E3") == "Sand."
}

test "pointing at a cell says what the work would change" {
  tab = open_tab("/")
  use(tab, "channel", "G4")
  use(tab, "barley", "")
  tab.hover(css("#cell-G3"))
  expect text(tab, "#hint")
    == "Sow barley here, for 10 baskets. Harvest: 15 → 19. Filling: 1 h 30 min → 1 h 45 min. To spare: 18 h 10 min → 16 h 58 min."
}
