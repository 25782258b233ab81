// What the page shows of where each channel and plot draws from.
import test_tabs { BrowserTab, css }
import ./helpers { about, open_game, pass_day, text, use }
import ./rules/cell { all_cells }
import ./rules/moves { after_moves, saving_up }
import ./rules/sample_oases { oasis_with_no_time_for_a_detour }

with test_tabs

fn drawn(tab: BrowserTab, selector: Str) -> Text {
  tab.attribute(css(selector), "d") else panic("this isn't a path")
}

test "a description ends with where the water comes from" {
  tab = open_game(after_moves(:cliff, "dE5 sE4-E5 dC4"))
  for (cell, ending) in [
    ("D3", " Draws from the spring."),
    ("E4", " Draws from E5."),
    ("C5", " Draws from C4."),
    ("C6", " Draws from D6."),
  ] {
    use(tab, "look", cell)
    expect about(tab, cell).ends_with(ending) and text(tab, "#hint").ends_with(ending)
  }
}

test "a dry plot says where it would draw from, and its route is lit" {
  tab = open_game(oasis_with_no_time_for_a_detour())
  use(tab, "look", "C5")
  expect text(tab, "#hint").ends_with("Dry today, and promised water tomorrow. Draws from D5.")
  expect tab.count(css("#route")) == 1
}

test "a set plot says so and shows its gate, through a day and a reload, until it's given back" {
  tab = open_game(after_moves(:cliff, ""))
  expect tab.count(css(".set-gate")) == 0
  use(tab, "sluice", "C5 D5")
  use(tab, "channel", "C4")
  use(tab, "barley", "C5")
  pass_day(tab)
  tab.reload()
  expect text(tab, "#filling b") == "1 h 30 min" and about(tab, "C4").contains("stays shut")
  expect about(tab, "C5").ends_with(" Set to draw from D5.")
  expect drawn(tab, ".set-gate .board") == "M308.0 468.0L308.0 432.0"

  use(tab, "sluice", "C5 D5")
  expect about(tab, "C5").ends_with(" Draws from C4.") and tab.count(css(".set-gate")) == 0
  expect text(tab, "#baskets, #filling b") == "999 baskets | 1 h 45 min"
}

test "the channel that a plot is set to can't be cleared" {
  tab = open_game(after_moves(:cliff, "dC4 sC5-C4"))
  use(tab, "clear", "C4")
  expect text(tab, ".toast") == "A plot still depends on that channel. ×"
}

test "each channel has an arrow, even when it's shut, which turns with its sluice" {
  tab = open_game(after_moves(:cliff, "dD2 dE5"))
  (from_the_left, from_above) =
    ("M410.0 438.0L448.0 450.0L410.0 462.0Z", "M462.0 410.0L450.0 448.0L438.0 410.0Z")
  arrows = drawn(tab, ".arrows")
  expect about(tab, "E5").ends_with("stays shut today, and so costs no time. Draws from D5.")
  expect arrows.bytes.count(it => it == 'M') == 8 and arrows.contains(from_the_left)

  use(tab, "sluice", "E5 E4")
  expect drawn(tab, ".arrows").contains(from_above)
  expect not drawn(tab, ".arrows").contains(from_the_left)
}

test "Look and Sluice light the route to a channel or a plot, and other tools don't" {
  tab = open_game(after_moves(:cliff, "dC4 sC5-D5"))
  to_d5 = "M250.0 250.0L350.0 250.0L350.0 350.0L350.0 450.0"
  use(tab, each("look", "sluice"), "")
  tab.focus(css("#cell-D5"))
  expect drawn(tab, "#route") == to_d5
  tab.focus(css("#cell-C5"))
  expect drawn(tab, "#route") == "{to_d5}M350.0 450.0L290.0 450.0"
  tab.focus(css("#cell-B6"))
  expect tab.count(css("#route")) == 0

  tab.focus(css("#cell-D5"))
  tab.press("2")
  expect tab.count(css("#route")) == 0
}

test "a sluice can move a branch that covers the whole map" {
  set_time_limit(120s)
  var oasis = after_moves(:crossing, "dE6")
  while all_cells.last_where(cell => oasis.layout.allows(:dig, cell)) is some(next) {
    oasis = saving_up(oasis, :dig, next)
  }

  expect oasis.layout.network.channels.size > 120
  tab = open_game(oasis)
  use(tab, "sluice", "F6 E6")
  tab.reload()
  expect about(tab, "F6").ends_with(" Draws from E6.")
  expect drawn(tab, ".arrows").bytes.count(it => it == 'M') == oasis.layout.network.channels.size
}
