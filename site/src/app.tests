import test_tabs { css, open_tab, wait }
import ./helpers { about, open_on_phone, text, use }

with test_tabs

test "the first screen shows the camp, and where barley could go" {
  tab = open_tab("/")
  expect tab.count(css(".scene .house")) == 2 and tab.count(css(".scene .palm")) == 3
  expect tab.count(css(".bed")) == 3

  // These are D2, E3, G4, F5, C4, E6 and D7.
  expect tab.count(css(".mark")) == 7
}

test "the first day goes as README.md says" {
  set_time_limit(120s)
  tab = open_tab("/")
  tab.set_frame_rate(4)
  tab.hover(css("#cell-E3"))
  expect text(tab, "#hint").starts_with("Sow barley here, for 10 baskets. Harvest: 15 → 19.")
  for name in ["E3", "G4", "D7"] { tab.click(css("#cell-{name}")) }
  expect text(tab, "#baskets, #doing")
    == "10 baskets | Today's round will water 6 plots and bring in 27 baskets."
  tab.click("Open the spring")
  wait(11s)
  expect text(tab, "#day") == "Day 1"
  wait(2s)
  expect text(tab, "#day, #baskets") == "Day 2 | 57 baskets"
}

test "work is paid for and drawn, and Undo takes it back" {
  tab = open_tab("/")
  use(tab, "channel", "G4")
  use(tab, "barley", "G3")
  use(tab, "palm", "G3")
  expect text(tab, "#baskets") == "21 baskets"
  expect tab.count(css(".bed.family-amrani")) == 2 and tab.count(css(".scene .palm")) == 4
  expect about(tab, "G3").starts_with("G3: Amrani barley, in 25% shade. Needs 45 min,")

  for _ in 0..3 { tab.click("Undo") }
  expect text(tab, "#baskets") == "40 baskets" and about(tab, "G4") == "G4: Sand."
  expect tab.is_disabled("Undo")
}

test "work that's refused costs nothing, and says why" {
  tab = open_tab("/")
  use(tab, "barley", "H7")
  expect tab.is_visible("A plot needs a channel beside it.")
  use(tab, "house", "H7 H6")
  expect tab.is_visible("That costs 45 baskets. Open the spring to bring in a harvest.")
  expect text(tab, "#baskets") == "10 baskets" and tab.count(css(".scene .house")) == 3
}

test "the last plot can't be cleared" {
  tab = open_tab("/")
  use(tab, "clear", "F3 C5 C6")
  expect text(tab, ".toast") == "The spring needs at least one plot to run to. ×"
  expect tab.count(css(".bed")) == 1
}

test "the palms' crowns fade for work on the ground, and while the water runs" {
  tab = open_tab("/")
  for tool in "look channel barley roses melons palm house clear sluice".words() {
    use(tab, tool, "")
    expect tab.count(css(".faded-crowns .crown"))
      == if tool is "channel" | "clear" | "sluice" { 3 } else { 0 }
  }

  use(tab, "look", "")
  tab.click("Open the spring")
  expect tab.count(css(".faded-crowns .crown")) == 3
  tab.click("Skip to dawn")
  expect tab.count(css(".faded-crowns .crown")) == 0
}

test "the keyboard can pick a tool, move, build and undo" {
  tab = open_tab("/")
  tab.focus(css("#cell-E5"))
  for key in ["2", "right", "right", "up", "enter"] { tab.press(key) }
  expect about(tab, "G4")
    == "G4: A channel that stays shut today, and so costs no time. Draws from F4."
  tab.press("z")
  expect about(tab, "G4") == "G4: Sand."
}

test "the page fits a phone, where a tap builds" {
  set_time_limit(120s)
  tab = open_on_phone()
  expect not tab.overflows_horizontally(css("html"))
  expect tab.bounding_box(css("#cell-E6")).width > 44.0
  tab.tap(css("#cell-E6"))
  expect text(tab, "#baskets") == "30 baskets"
}

test "the page survives being used at random" {
  set_time_limit(240s)
  tab = open_tab("/")
  tab.set_frame_rate(2)
  expect tab.run_random_steps(60) succeeds
}
