import test_tabs { css, open_tab }
import ./helpers { about, text, use }
import ./panels/dial { sector }

with test_tabs

// In the camp, six channels leave 1,350 minutes for thirsts of 48, 152 and 60. That's 249 for the
// Amranis' barley, and 789 and 312 for the Bakkars' melons and roses.
test "the shares add up to a day" {
  tab = open_tab("/")
  expect text(tab, ".share b") == "4 h 9 min | 18 h 21 min"
  expect text(tab, ".share small") == "1 plot | 2 plots"
  expect text(tab, "#filling :is(small, b)") == "6 channels | 1 h 30 min"
  expect text(tab, "#total :is(small, b)") == "18 h 10 min to spare | 24 h"
}

test "the round finishes one branch before the other" {
  set_time_limit(120s)
  tab = open_tab("/")
  tab.click("The round")
  expect tab.texts(css("td")).filter(it => it != "").chunks(3).map(row => row.join(" ")) == [
    "06:00 Fill D3 15", "06:15 Fill D4 15", "06:30 Fill D5 15", "06:45 Bakkar roses, C5 312",
    "11:57 Fill D6 15", "12:12 Bakkar melons, C6 789", "01:21 Fill E4 15", "01:36 Fill F4 15",
    "01:51 Amrani barley, F3 249",
  ]
}

test "the board marks each turn in its family's color" {
  tab = open_tab("/")
  expect tab.attribute(css(".sector.family-amrani"), "d") == sector(1440 - 249, 1440)
  expect tab.count(css(".sector.family-bakkar")) == 2 and tab.count(css(".sector.filling")) == 6
  tab.hover(css(".sector.family-amrani"))
  expect text(tab, "#hint")
    .starts_with("Amrani barley, in 20% shade. Needs 48 min, and gets 4 h 9 min at 01:51.")
}

test "every hour is on a plate that's drawn over the shadow" {
  tab = open_tab("/")
  expect text(tab, "#shadow ~ .hour-plate + .hour").replace(" |", "")
    == "6 7 8 9 10 11 12 13 14 15 16 17 18 18 20 22 0 2 4 6"
}

test "a channel costs time only once it leads to a plot" {
  tab = open_tab("/")
  use(tab, "channel", "G4 G3")
  expect about(tab, "F4") == "F4: A channel, which fills from 01:36 to 01:51. Draws from E4."
  expect text(tab, "#filling b") == "1 h 30 min"
  use(tab, "barley", "H3")
  expect text(tab, "#filling b") == "2 h" and text(tab, "#total b") == "24 h"
}
