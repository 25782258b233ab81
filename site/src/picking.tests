// Setting a sluice on the page, by its two picks.
import json
import test_tabs { BrowserTab, css, open_tab, role, wait }
import ./helpers { open_game, open_on_phone, text, use }
import ./rules/cell { all_cells }
import ./rules/moves { after_moves, play }
import ./rules/sample_oases { oasis_with_no_time_for_a_detour, sprawling_oasis }
import ./scene/projection { lying_at }

with test_tabs

// The squares that something is drawn on.
fn squares(tab: BrowserTab, selector: Str) -> Text {
  drawn = tab.count(css(selector))
  var found = List<Text>()
  for cell in all_cells {
    if found.size == drawn { break }
    if tab.count(css("{selector}[transform='{lying_at(cell)}']")) > 0 { found.push(cell.name()) }
  }

  expect found.size == drawn
  found.join(" ")
}

fn picked(tab: BrowserTab) -> Text { squares(tab, ".cursor-picked") }

fn totals(tab: BrowserTab) -> Text { text(tab, "#baskets, #filling b") }

fn newest_toast(tab: BrowserTab) -> Text? { tab.texts(css(".toast")).first() }

test "two picks set a sluice, and one Undo takes it back" {
  tab = open_game(sprawling_oasis())
  use(tab, "sluice", "E7")
  expect picked(tab) == "E7" and totals(tab) == "933 baskets | 3 h 30 min"
  use(tab, "sluice", "D7")
  expect picked(tab) == "" and totals(tab) == "931 baskets | 2 h 30 min"

  for (picks, reason) in [
    ("D7 E7", "The water would run in a circle."),
    ("D5 D6", "The water would run in a circle."),
    ("E7 D7", "It draws from there already."),
    ("E7 D6", "It can't draw from there."),
    ("E10 F10", "It can't draw from there."),
    ("E10 A1", "It can't draw from there."),
  ] {
    use(tab, "sluice", picks)
    expect newest_toast(tab) == "{reason} ×" and picked(tab) == picks.cut(' ').0
    tab.press("escape")
  }

  use(tab, "sluice", each("F9", "C3", "A1", "H7"))
  expect newest_toast(tab) == "Pick a channel or a plot. ×" and picked(tab) == ""
  expect totals(tab) == "931 baskets | 2 h 30 min"
  tab.click("Undo")
  expect totals(tab) == "933 baskets | 3 h 30 min" and tab.is_disabled("Undo")
}

test "between the picks, the map marks just the choices that are allowed" {
  tab = open_game(play(sprawling_oasis(), "bF8 dC4"))
  for (first, choices) in [("E7", "D7"), ("F8", "F7 E8"), ("C4", "D4"), ("D5", ""), ("C6", "D6")] {
    use(tab, "sluice", first)
    expect squares(tab, ".cursor-choice") == choices
    tab.press("escape")
  }

  expect squares(tab, ".cursor-choice") == ""
  use(tab, "sluice", "C4 D4 C4")
  expect squares(tab, ".cursor-choice") == "C3"
}

test "between the picks, pointing says what would change" {
  tab = open_game(play(sprawling_oasis(), "sC5-D5 dC4 sC4-D4"))
  for (first, second, hint) in [
    (
      "E7",
      "D7",
      "Make E7 draw from D7, for 2 baskets. Filling: 3 h 30 min → 2 h 30 min. To spare: 15 h 10 min → 16 h 10 min.",
    ),
    ("C4", "C3", "Make C4 draw from the spring, for 2 baskets. Today's totals stay as they are."),
    ("C6", "D6", "Set C6 to draw from D6, for 2 baskets. Today's totals stay as they are."),
    (
      "C5",
      "D5",
      "Let the keeper choose the channel for C5, for 2 baskets. Filling: 3 h 30 min → 3 h 45 min. To spare: 15 h 10 min → 14 h 55 min.",
    ),
    ("E7", "E8", "The water would run in a circle."),
  ] {
    use(tab, "sluice", first)
    expect text(tab, "#hint").starts_with("Now pick what {first} should draw from.")
    tab.focus(css("#cell-{second}"))
    expect text(tab, "#hint") == hint
    tab.press("escape")
  }
}

test "the first pick's hint says what it draws from now" {
  tab = open_game(after_moves(:cliff, "sC5-D5"))
  use(tab, "sluice", "C5")
  expect text(tab, "#hint") == "Now pick what C5 should draw from. Set to draw from D5."
}

test "the hint says when the first pick has no allowed choice" {
  tab = open_tab("/")
  use(tab, "sluice", "D5")
  expect text(tab, "#hint") == "No sluice can be set at D5 now. Draws from D4."
  tab.press("escape")
  use(tab, "sluice", "C5")
  expect text(tab, "#hint") == "Now pick what C5 should draw from. Draws from D5."
}

test "a first pick has no allowed choice if the sluice can't be paid for" {
  tab = open_tab("/")
  use(tab, "melons", "E3")
  use(tab, "roses", "G4")
  use(tab, "sluice", "C5")
  expect text(tab, "#hint") == "No sluice can be set at C5 now. Draws from D5."

  // It says so with nothing pointed at, too.
  tab.focus("Skip to dawn")
  expect text(tab, "#hint") == "No sluice can be set at C5 now. Draws from D5."
}

test "a refusal for want of baskets or of water keeps the first pick" {
  poor = open_tab("/")
  use(poor, "melons", "E3")
  use(poor, "roses", "G4")
  use(poor, "sluice", "C5 D5")
  expect newest_toast(poor) == "That costs 2 baskets. Open the spring to bring in a harvest. ×"
  expect picked(poor) == "C5" and squares(poor, ".cursor-choice") == ""
  poor.close()

  tab = open_game(oasis_with_no_time_for_a_detour())
  use(tab, "sluice", "G5 G6")
  expect newest_toast(tab)
    == "The keeper can't find room for every plot in today's and tomorrow's rounds. Save water elsewhere first. ×"
  expect picked(tab) == "G5"
    and squares(tab, ".cursor-choice") == "F5"
    and totals(tab) == "515 baskets | 4 h"
}

type Drop = same_square | escape | other_tool | undo_key | undo_button | spring | new_oasis

test "the first pick is dropped at no cost" {
  tab = open_tab("/")
  use(tab, "sluice", "C5")
  tab.press("9")
  expect picked(tab) == "C5"
  match Drop.all[each(0..Drop.all.size)] {
    :same_square => use(tab, "sluice", "C5")
    :escape => tab.press("escape")
    :other_tool => for key in ["1", "9"] { tab.press(key) }
    :undo_key => tab.press("z")
    :undo_button => tab.click("Undo")
    :spring => tab.press("p")
    :new_oasis => for button in ["New oasis", "Begin"] { tab.click(button) }
  }

  expect picked(tab) == "" and text(tab, "#baskets") == "40 baskets" and tab.is_disabled("Undo")
}

test "Undo drops the first pick along with the channel that it takes back" {
  tab = open_tab("/")
  use(tab, "channel", "C4")
  use(tab, "sluice", "C4")
  tab.press("z")
  expect picked(tab) == "" and text(tab, "#baskets") == "40 baskets"
}

test "another tab's change drops the first pick, and a tab that slept through it sets nothing" {
  tab = open_tab("/")
  use(tab, "sluice", "C5")
  (newer, is_heard) = (json.encode(after_moves(:cliff, "dC4")), each(false, true))
  tab.store(:local, "oasis", newer, is_heard: is_heard)
  if not is_heard { use(tab, "sluice", "D5") }
  expect picked(tab) == "" and tab.stored(:local, "oasis") == newer
}

test "a first pick doesn't outlast an oasis that's replaced, erased or damaged by another tab" {
  tab = open_game(sprawling_oasis())
  use(tab, "sluice", "E7")
  save: Text? = each(some(json.encode(after_moves(:gorge, ""))), none, some("damaged"))
  is_heard = each(false, true)
  always(
    () => tab.count(css("#hint")) == 1,
    () => {
      tab.store(:local, "oasis", save, is_heard: is_heard)
      if not is_heard or save == "damaged" { use(tab, "sluice", "D7") }
    },
  )
  expect picked(tab) == "" and not text(tab, "#hint").starts_with("Now pick")
}

test "nothing is picked once the round has begun" {
  tab = open_tab("/")
  for _ in 0..each(1, 2) { tab.press("p") }
  use(tab, "sluice", "C5")
  expect newest_toast(tab) == "The round has begun. Work starts again at dawn. ×"
    and picked(tab) == ""
}

test "a sluice can be set by keyboard, by mouse and by touch" {
  set_time_limit(120s)
  tab = open_on_phone()
  tab.tap(css("#tool-sluice"))
  for name in ["C5", "D5"] { tab.tap(css("#cell-{name}")) }
  expect text(tab, "#baskets") == "38 baskets" and not tab.overflows_horizontally(css("html"))

  tab.resize(1280, 800)
  tab.click("Show all")
  for name in ["C6", "D6"] { tab.click(css("#cell-{name}")) }
  expect text(tab, "#baskets") == "36 baskets"

  tab.focus(css("#cell-F3"))
  for key in ["1", "9", "enter", "escape", "space", "down", "enter"] { tab.press(key) }
  expect text(tab, "#baskets") == "34 baskets"
}

test "Escape still closes a tooltip and a dialog" {
  set_time_limit(120s)
  tab = open_tab("/")
  tab.resize(1280, 800)
  tab.hover(css("#tool-sluice"))
  wait(1s)
  expect tab.has_text(role(:tooltip), "Key 9")
  tab.press("escape")
  expect not tab.is_visible(role(:tooltip))
  tab.click("How to play")
  tab.press("escape")
  expect tab.count(css("dialog")) == 0
}
