// What the page shows when water is short.
import test_tabs { css }
import ./helpers { about, open_game, text, use }
import ./rules/sample_oases { thirsty_oasis }

with test_tabs

const oasis = thirsty_oasis()

test "each family's share counts the plots that the map shows as dry" {
  tab = open_game(oasis)
  labels = oasis.layout.plots.map(plot => about(tab, plot.cell.name()))
  for house in oasis.layout.houses {
    dry = labels.count(it => it.contains(house.family.title) and it.contains("Dry today"))
    expected: Text = if dry == 0 { "" } else { ", {dry} dry" }
    expect text(tab, ".share.family-{house.family.name} .dry") == expected
  }

  expect labels.count(it => it.contains("Dry today")) == 5 and tab.count(css(".wilted")) == 5
}

test "the list of turns marks just the plots that were dry yesterday" {
  set_time_limit(120s)
  tab = open_game(oasis)
  tab.click("The round")
  marked = tab.texts(css("td")).filter(it => it.ends_with("(owed)"))
  expect marked.size == 7
  for name in "B10 C11 D11 F11 G11 H11 I11".words() {
    expect marked.any(it => it.ends_with(", {name} (owed)"))
  }
}

test "pointing at a cell says how many plots would be left dry" {
  tab = open_game(oasis)
  use(tab, "clear", "")
  tab.hover(css("#cell-J9"))
  expect text(tab, "#hint").ends_with("Dry plots: 5 → 4.")
  use(tab, "clear", "J9")
  expect tab.count(css(".drop-waiting")) == 4
}
