import test_tabs { BrowserTab, css, open_tab, wait }
import ./helpers { open_game, text, use }
import ./rules/oasis { Oasis }
import ./rules/sample_oases { great_oasis, thirsty_oasis }

with test_tabs

// Two hours pass in each second.
fn opened_for(time: Duration) -> BrowserTab {
  tab = open_tab("/")
  tab.set_frame_rate(4)
  tab.click("Open the spring")
  wait(time)
  tab
}

test "the shadow, the words and the water all follow the same turn" {
  tab = opened_for(2s)
  expect text(tab, "#clock") == "10:00"
  expect tab.attribute(css("#shadow"), "transform") == "rotate(120.0)"
  expect text(tab, "#doing") == "Watering the Bakkar roses at C5, until 11:57."
  expect tab.attribute(css("#stream"), "d") == "M250.0 250.0L350.0 250.0L350.0 350.0L350.0 450.0"
  expect tab.count(css("#night")) == 0 and tab.count(css(".furrows")) == 1
  expect text(tab, ".gain") == "+3"

  wait(8s)
  expect text(tab, "#clock") == "02:00"
  expect tab.attribute(css("#shadow"), "transform") == "rotate(60.0)"
  expect tab.attribute(css("#stream"), "d")
    == "M250.0 250.0L350.0 250.0L350.0 350.0L450.0 350.0L550.0 350.0"
  expect tab.count(css("#night")) == 1 and text(tab, ".gain") == "+4 | +8 | +3"
}

test "the day brings in the harvest that was promised, once, and waits at dawn" {
  tab = opened_for(40s)
  expect text(tab, "#day, #baskets, #clock") == "Day 2 | 55 baskets | 06:00"
  expect text(tab, "#doing") == "Today's round will water 3 plots and bring in 15 baskets."
}

test "the last plot of the round shows its harvest too" {
  tab = opened_for(11.75s)
  expect text(tab, "#day, #clock") == "Day 1 | 05:30"
  expect text(tab, ".gain") == "+4 | +8 | +3"
}

test "the signs that a round puts up add up to its harvest" {
  set_time_limit(120s)
  oasis = each(Oasis(:crossing), great_oasis(:gorge), thirsty_oasis())
  tab = open_game(oasis)
  tab.set_frame_rate(4)
  tab.click("Open the spring")
  wait(11.75s)
  shown = tab.texts(css(".gain")).map(sign => sign.to_int() else panic("a sign isn't a number"))
  expect shown.sum() == oasis.forecast().harvest()
}

test "a pause holds the shadow" {
  tab = opened_for(2s)
  tab.click("Pause")
  wait(30s)
  expect text(tab, "#day, #clock") == "Day 1 | 10:00"
  tab.click("Go on")
  wait(11s)
  expect text(tab, "#day") == "Day 2"
}

test "each skip ends just one day" {
  tab = opened_for(1s)
  tab.click("Skip to dawn")
  wait(20s)
  expect text(tab, "#day, #baskets") == "Day 2 | 55 baskets"
  tab.press("s")
  wait(20s)
  expect text(tab, "#day, #baskets, #clock") == "Day 3 | 70 baskets | 06:00"
}

test "days can be skipped without opening the spring" {
  tab = open_tab("/")
  for _ in 0..2 { tab.click("Skip to dawn") }
  expect text(tab, "#day, #baskets") == "Day 3 | 70 baskets"
}

test "a day that's skipped from dawn meets its goal, and ends Undo and a sluice's first pick" {
  tab = open_tab("/")
  use(tab, "barley", "E3 G4 D7")
  use(tab, "sluice", "C5")
  tab.click("Skip to dawn")
  expect tab.has_text(css(".toast"), "A garden! The goal is met")
  expect text(tab, "#day, #baskets") == "Day 2 | 57 baskets"
  expect tab.is_disabled("Undo") and tab.count(css(".cursor-picked")) == 0
}

test "a round that has begun can't be changed, and nor can yesterday" {
  tab = open_tab("/")
  use(tab, "barley", "E3")
  tab.press("p")
  use(tab, "barley", "G4")
  tab.press("z")
  expect tab.has_text(css(".toast"), "The round has begun. Work starts again at dawn.")
  tab.press("s")
  tab.press("z")
  expect tab.count(css(".bed")) == 4 and text(tab, "#day") == "Day 2"
}

test "no tool, and no Undo, touches the saved oasis while the round runs or is paused" {
  tab = open_tab("/")
  use(tab, "channel", "C4")
  at_dawn = tab.stored(:local, "oasis")
  for _ in 0..each(1, 2) { tab.press("p") }
  for (tool, cell) in [
    ("channel", "G4"), ("roses", "E3"), ("palm", "C6"), ("house", "H7"), ("clear", "F3"),
  ] {
    use(tab, tool, cell)
  }

  tab.press("z")
  expect tab.is_disabled("Undo") and tab.stored(:local, "oasis") == at_dawn
}
