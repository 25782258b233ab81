// The buttons that give a dry plot today's water.
import json
import random
import test_tabs { BrowserTab, css, open_tab, wait }
import ./helpers { about, open_game, open_on_phone, text, use }
import ./rules/cell { all_cells }
import ./rules/moves { play }
import ./rules/sample_oases {
  crowded_oasis, great_oasis, oasis_in_need_of_a_short_cut, oasis_in_need_of_shade,
  oasis_with_dry_silt, strained, thirsty_oasis,
}
import ./tools { Tool }
import ./words

with test_tabs

const oasis = oasis_with_dry_silt()

// The plots that have a button.
fn offered(tab: BrowserTab) -> Text { plots_of(tab, "#dry-plots button") }

// The plots whose button is marked as unavailable.
fn marked(tab: BrowserTab) -> Text { plots_of(tab, "#dry-plots button[aria-disabled=true]") }

fn plots_of(tab: BrowserTab, buttons: Str) -> Text {
  tab.texts(css(buttons)).join(" ").replace("Water ", "").replace(" today", "")
}

test "each plot that must wait has a button, by column and then by row" {
  tab = open_game(oasis)
  expect text(tab, "#dry-plots button") == "Water F8 today | Water G7 today"
  use(tab, "clear", "G7 F8")
  expect tab.count(css("#shortage, #dry-plots, #dry-plots button")) == 0
  tab.close()

  // Row 9 comes before row 11, as it wouldn't if the names were sorted.
  expect offered(open_game(play(strained(great_oasis(:cliff)), "n")))
    == "B10 C11 D11 E11 F11 G9 G11 H9 H11 I9 I11 J8 J9"
}

test "a press waters the plot for nothing, with any tool in hand, and lasts through a reload" {
  set_time_limit(120s)
  tab = open_game(oasis)
  use(tab, Tool.all[each(0..Tool.all.size)].name, "")
  tab.click("Water G7 today")
  for _ in 0..2 {
    expect about(tab, "G7").contains("gets 2 h 44 min")
      and about(tab, "D8").contains("gets 1 h 2 min")
    expect offered(tab) == "F5 F8" and text(tab, "#baskets") == "714 baskets"
    tab.reload()
  }
}

test "each press is one step for Undo" {
  tab = open_game(oasis)
  for plot in ["G7", "F8"] { tab.click("Water {plot} today") }
  expect offered(tab) == "E6 F5"
  tab.click("Undo")
  expect offered(tab) == "F5 F8"
  tab.click("Undo")
  expect offered(tab) == "F8 G7" and text(tab, "#doing").ends_with("bring in 57 baskets.")
  expect tab.is_disabled("Undo")
}

test "the buttons are off while the round runs or is paused" {
  tab = open_game(oasis)
  tab.click("Water G7 today")
  for button in ["Open the spring", "Pause"] {
    tab.click(button)
    expect tab.is_disabled("Water F5 today") and tab.is_disabled("Water F8 today")
  }

  tab.click("Skip to dawn")
  expect text(tab, "#day, #baskets") == "Day 2 | 798 baskets" and offered(tab) == "C7 E6"
  expect not tab.is_disabled("Water C7 today")
}

test "a press drops a sluice's first pick" {
  tab = open_game(oasis)
  use(tab, "sluice", "C5")
  expect tab.count(css(".cursor-picked")) == 1
  tab.click("Water G7 today")
  expect tab.count(css(".cursor-picked")) == 0 and offered(tab) == "F5 F8"
}

test "a press that would leave a plot dry for two days says why, and changes nothing" {
  (short, plot, reason) = each(
    (
      oasis_in_need_of_shade(),
      "B5",
      "The plots that were dry yesterday have first claim, and leave no room for B5 today.",
    ),
    (
      oasis_in_need_of_a_short_cut(),
      "F9",
      "The keeper can't find room for every plot in today's and tomorrow's rounds. Save water elsewhere first.",
    ),
  )
  tab = open_game(short)
  use(tab, "sluice", short.layout.plots[0].cell.name())
  tab.focus("Water {plot} today")
  expect text(tab, "#hint") == reason
  tab.click("Water {plot} today")
  expect tab.has_text(css(".toast"), reason)
  expect tab.stored(:local, "oasis") == json.encode(short) and tab.count(css(".cursor-picked")) == 1
  tab.press("escape")
  expect tab.is_disabled("Undo")
}

test "buttons that yesterday's dry plots leave no room for are marked, until a palm makes room" {
  set_time_limit(120s)
  tab = open_on_phone()
  tab.store(:local, "oasis", json.encode(crowded_oasis()))
  expect tab.count(css("#dry-plots button")) == 7 and marked(tab) == ""
  tab.click("Skip to dawn")
  all_seven = "C4 C6 D2 E3 E5 E6 G4"
  expect offered(tab) == all_seven and marked(tab) == all_seven
  expect tab.name_of(css("#dry-plots button:first-child")) == "Water C4 today"
  tab.tap("Water C4 today")
  expect tab.has_text(
    css(".toast", showing: "C4"),
    "The plots that were dry yesterday have first claim, and leave no room for C4 today.",
  )

  boxes = tab.bounding_boxes(css("#dry-plots button")).map(box => (box.x, box.width, box.height))
  use(tab, "palm", "C4")
  expect offered(tab) == all_seven and marked(tab) == "C6 D2 E3 E5 E6 G4"
  expect tab.bounding_boxes(css("#dry-plots button")).map(box => (box.x, box.width, box.height))
    == boxes
  tab.press("z")
  expect marked(tab) == all_seven
}

test "buttons that would overfill tomorrow are marked, and still give the reason" {
  set_time_limit(120s)
  tab = open_game(crowded_oasis())
  use(tab, "melons", "F3 C5")
  expect offered(tab) == "C7 D8 E8 F6 G6 G8 H7" and marked(tab) == "G8 H7"
  if each(false, true) { tab.hover("Water H7 today") } else { tab.focus("Water H7 today") }
  expect text(tab, "#hint")
    == "The keeper can't find room for every plot in today's and tomorrow's rounds. Save water elsewhere first."
}

// Presses each button in turn, and takes back those presses that change the game.
fn refused(tab: BrowserTab) -> Text {
  var plots = List<Text>()
  for plot in offered(tab).words() {
    before = tab.stored(:local, "oasis")
    tab.press_in("Water {plot} today", "enter")
    if tab.stored(:local, "oasis") == before { plots.push(plot) } else { tab.press("z") }
  }

  plots.join(" ")
}

test "after any change, the buttons that are marked are just those whose press is refused" {
  set_time_limit(240s)
  start = [crowded_oasis(), oasis_in_need_of_shade(), oasis_in_need_of_a_short_cut()][each(0..3)]
  tab = open_game(start)
  var rng = random.new(1), marks = 0, buttons = 0
  for change in "palm melons press undo day clear undo other_tab reload melons day press".words() {
    plot = start.layout.plots[rng.below(start.layout.plots.size)].cell.name()
    match change {
      "press" => tab.press_in(css("#dry-plots button:last-child"), "enter")
      "undo" => tab.press("z")
      "day" => tab.press("s")
      "other_tab" => tab.store(:local, "oasis", json.encode(start))
      "reload" => tab.reload()
      else => use(tab, change, plot)
    }

    shown = marked(tab)
    expect shown == refused(tab)
    marks += shown.words().list().size
    buttons += tab.count(css("#dry-plots button"))
    wait(5s)
  }

  expect 0 < marks < buttons
}

const g7_preview = "Water G7 today. F5 would wait instead. Harvest: 57 → 64. Filling: 1 h 45 min → 2 h 15 min. To spare: 1 h 3 min → 33 min."

test "pointing at a button previews it, even between a sluice's picks" {
  set_time_limit(120s)
  tab = open_game(oasis)
  tab.resize(1280, 800)
  use(tab, "sluice", "C5")
  tab.hover("Water G7 today")
  expect text(tab, "#hint") == g7_preview and offered(tab) == "F8 G7"
  tab.hover(css("#clock"))
  expect text(tab, "#hint").starts_with("Now pick what C5")

  // The hint follows whichever of the mouse and the focus moved last.
  tab.hover(css("#cell-C5"))
  tab.focus("Water G7 today")
  expect text(tab, "#hint") == g7_preview
  tab.hover(css("#cell-D5"))
  expect text(tab, "#hint").starts_with("Set C5 to draw from D5")
}

test "a focused button's preview comes back when the mouse leaves the map, but a square's doesn't" {
  set_time_limit(120s)
  tab = open_game(oasis)
  tab.resize(1280, 800)
  tab.focus("Water G7 today")
  tab.hover(css("#cell-A1"))
  expect text(tab, "#hint") == "Rock." and tab.count(css(".for-button")) == 0
  tab.hover(css("#clock"))
  expect text(tab, "#hint") == g7_preview and tab.count(css(".for-button")) == 1

  // The focus can leave a button without taking the hint from the mouse's square.
  tab.hover(css("#cell-A1"))
  tab.focus("Skip to dawn")
  expect text(tab, "#hint") == "Rock."
  for button in ["Water G7 today", "Skip to dawn"] { tab.focus(button) }
  expect text(tab, "#hint") == words.advice(:barley)
}

test "in a narrow window the preview is in sight, and doesn't move the buttons" {
  set_time_limit(120s)
  tab = open_game(oasis)
  tab.resize(each(390, 900), 700)
  tab.focus("How to play")
  expect tab.bounding_box(css("#hint")).y < 0.0
  (button, tools) = (tab.bounding_box("Water G7 today"), tab.bounding_box(css(".toolbar")))
  tab.hover("Water G7 today")
  expect text(tab, "#hint") == g7_preview and tab.bounding_box(css("#hint")).y == 0.0
  expect tab.bounding_box("Water G7 today") == button and tab.bounding_box(css(".toolbar")) == tools
}

test "a focused button's preview follows the oasis, and ends with the focus" {
  tab = open_game(oasis)
  tab.click("Water G7 today")
  tab.focus("Water F8 today")
  expect text(tab, "#hint").starts_with("Water F8 today. E6 would wait instead.")
  tab.press("z")
  expect text(tab, "#hint").starts_with("Water F8 today. F5 would wait instead.")
  tab.focus("Skip to dawn")
  expect text(tab, "#hint") == words.advice(:barley)
}

test "a preview names every plot that would lose its turn, and none that waits already" {
  tab = open_game(thirsty_oasis())
  tab.focus("Water H9 today")
  hint = text(tab, "#hint")
  expect hint.starts_with("Water H9 today. G9 and I8 would wait instead. Harvest: 126 → ")
  expect hint.ends_with("Dry plots: 5 → 6.")
  tab.click("Water H9 today")
  expect offered(tab) == "E11 G9 I8 I9 J8 J9"
}

test "a preview ends when its button goes or is turned off" {
  set_time_limit(120s)
  tab = open_game(oasis)
  tab.resize(1280, 800)
  tab.focus("Water G7 today")
  for key in ["enter", "z"] { tab.press(key) }
  expect offered(tab) == "F8 G7" and text(tab, "#hint") == words.advice(:barley)

  tab.focus("Shares")
  tab.hover("Water G7 today")
  tab.press("right")
  expect offered(tab) == "" and text(tab, "#hint") == words.advice(:barley)

  tab.press("left")
  tab.focus("Water G7 today")
  tab.press("p")
  expect text(tab, "#hint") == "The round has begun. Work starts again at dawn."
  tab.press("s")
  expect text(tab, "#day") == "Day 2" and text(tab, "#hint") == words.advice(:barley)
}

test "another tab sees a press, and one that slept through a change doesn't save over it" {
  tab = open_game(oasis)
  other = open_tab("/")
  tab.click("Water G7 today")
  expect offered(other) == "F5 F8"
  other.close()

  newer = json.encode(play(oasis, "wF8 pE5"))
  tab.store(:local, "oasis", newer, is_heard: false)
  tab.click("Water F8 today")
  expect tab.stored(:local, "oasis") == newer and tab.is_disabled("Undo")
  expect tab.has_text(css(".toast"), "the oasis has changed in another tab")
}

test "the buttons work by touch, by mouse and by keyboard" {
  set_time_limit(120s)
  tab = open_on_phone()
  tab.store(:local, "oasis", json.encode(oasis))
  tab.tap("Water G7 today")
  expect offered(tab) == "F5 F8" and not tab.overflows_horizontally(css("html"))

  tab.resize(1280, 800)
  tab.click("Water F8 today")
  expect offered(tab) == "E6 F5"

  for key in ["enter", "space"] {
    tab.focus("Water F5 today")
    tab.press(key)
    expect offered(tab) == "C7 E6" and tab.is_focused(css("#dry-plots"))
    tab.press("z")
    expect offered(tab) == "E6 F5"
  }
}

test "a press works with eight families, and channels wherever the keeper allows them" {
  set_time_limit(120s)
  var vast = thirsty_oasis()
  while vast.baskets < 1000 { vast = vast.tomorrow() }
  for _ in 0..6 {
    for cell in all_cells {
      vast = vast.after(:dig, cell) catch _ { continue }
    }
  }

  expect vast.layout.houses.size == 8 and vast.layout.network.channels.size > 70
  plot = vast.waiting()[0].name()
  tab = open_game(vast)
  tab.focus("Water {plot} today")
  expect text(tab, "#hint").contains("would wait instead.")
  tab.click("Water {plot} today")
  expect about(tab, plot).contains(", and gets ")
}
