// What a reload brings back, and how two tabs share one game.
import json
import test_tabs { css, open_tab, wait }
import ./helpers { Step, about, open_game, pass_day, take_step, text, use }
import ./rules/oasis { Oasis }
import ./rules/sample_oases { thirsty_oasis }

with test_tabs

test "a reload keeps the game" {
  tab = open_tab("/")
  use(tab, "channel", "C4 B4")
  use(tab, "barley", "B5")
  pass_day(tab)
  before = (about(tab, "B5"), text(tab, "aside"))
  tab.reload()
  expect text(tab, "#day, #baskets") == "Day 2 | 43 baskets"
  expect (about(tab, "B5"), text(tab, "aside")) == before
}

test "the plots that are shown as dry are watered the next day, even after a reload" {
  oasis = thirsty_oasis()
  tab = open_game(oasis)
  plots = oasis.layout.plots.map(plot => plot.cell.name())
  promise = "Dry today, and promised water tomorrow. Draws from"
  dry = plots.filter(name => about(tab, name).contains(promise))
  expect dry.size > 1 and tab.count(css(".drop-waiting")) == dry.size
  expect text(tab, "#shortage").starts_with("Water is short. {dry.size} plots must wait")
  expect text(tab, "#total b") == "24 h"

  pass_day(tab)
  tab.reload()
  expect plots.filter(name => about(tab, name).contains("as promised yesterday")) == dry
  expect tab.count(css(".drop-owed")) == dry.size
}

test "two tabs that run the same day harvest it once" {
  set_time_limit(120s)
  head_start = each(0s, 1s)
  (first, second) = (open_tab("/"), open_tab("/"))
  for tab in [first, second] {
    tab.set_frame_rate(4)
    tab.click("Open the spring")
    wait(head_start)
  }

  wait(30s)
  for tab in [first, second] { expect text(tab, "#day, #baskets") == "Day 2 | 55 baskets" }
}

test "Undo can't erase another tab's work" {
  (first, second) = (open_tab("/"), open_tab("/"))
  use(first, "barley", "E3")
  use(second, "barley", "G4")
  expect first.is_disabled("Undo") and first.count(css(".bed")) == 5
}

test "work in another tab sends a round that's under way back to dawn, with no harvest" {
  (first, second) = (open_tab("/"), open_tab("/"))
  first.set_frame_rate(4)
  first.click("Open the spring")
  wait(2s)
  expect text(first, "#clock") == "10:00"
  use(second, "barley", "E3")
  wait(20s)
  expect text(first, "#day, #baskets, #clock") == "Day 1 | 30 baskets | 06:00"
}

test "Undo in a tab that slept through another's play doesn't erase that game" {
  tab = open_tab("/")
  use(tab, "barley", "E3")
  tab.store(:local, "oasis", json.encode(thirsty_oasis()), is_heard: false)
  tab.press("z")
  tab.reload()
  expect text(tab, "#day, #baskets") == "Day 40 | 284 baskets"
}

test "a round that slept through another tab's play harvests nothing, and meets no goal" {
  tab = open_tab("/")
  tab.click("Open the spring")
  tab.store(:local, "oasis", json.encode(thirsty_oasis()), is_heard: false)
  tab.click("Skip to dawn")
  expect text(tab, "#day, #baskets, #clock") == "Day 40 | 284 baskets | 06:00"
  expect text(tab, ".toast") == "That wasn't done, since the oasis has changed in another tab. ×"
}

test "nothing that a tab does can change a saved game that it hasn't shown" {
  set_time_limit(240s)
  tab = open_tab("/")
  tab.set_frame_rate(4)

  // The tab is left with or without work to undo, and at dawn, in a round or paused.
  if each(false, true) { use(tab, "barley", "G4") }
  for _ in 0..each(0, 1, 2) { tab.press("p") }

  newer = json.encode(Oasis(:cliff).tomorrow().tomorrow())
  tab.store(:local, "oasis", newer, is_heard: false)
  take_step(tab, Step.all[each(0..Step.all.size)])
  expect tab.stored(:local, "oasis") == newer

  // A tab that has tried to save has caught up, and can play on.
  if text(tab, "#day") == "Day 1" { tab.press("s") }
  pass_day(tab)
  expect text(tab, "#day, #baskets") == "Day 4 | 85 baskets"
}

test "a day that's cut short by a reload starts again at dawn" {
  tab = open_game(Oasis(:cliff).tomorrow())
  tab.set_frame_rate(4)
  tab.click("Open the spring")
  wait(2s)
  expect text(tab, "#clock") == "10:00"
  tab.reload()
  wait(20s)
  expect text(tab, "#day, #baskets, #clock") == "Day 2 | 55 baskets | 06:00"
}
