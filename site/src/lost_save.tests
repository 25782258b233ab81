// What becomes of a save that can't be read, and what the player is told.
import json
import test_tabs { BrowserTab, css, open_blank_tab, open_tab, wait }
import ./helpers {
  Step, is_in_sight, open_game, open_on_phone, pass_day, take_step, text, use, windows,
}
import ./rules/oasis { Oasis }
import ./rules/sample_oases { thirsty_oasis }

with test_tabs

const notice = "Your saved oasis couldn't be read, so this is a new camp."
const kept_notice = "Your saved oasis couldn't be read, so this tab kept the one that it had open."

fn reload_with(tab: BrowserTab, save: Str) {
  tab.store(:local, "oasis", save, is_heard: false)
  tab.reload()
}

fn download(tab: BrowserTab) -> Text {
  before = tab.downloads().size
  tab.click("Download the old save")
  tab.downloads()[before].text()
}

test "a first visit and a sound save show no notice" {
  tab = open_tab("/")
  always(
    () => not tab.is_visible(notice),
    () => {
      pass_day(tab)
      tab.reload()
    },
  )
  expect text(tab, "#day, #baskets") == "Day 2 | 55 baskets" and not tab.is_visible(notice)
}

test "a damaged save gives a new game" {
  tab = open_tab("/")
  (good, bad) = each(
    (`"column":5`, `"column":50`),
    (`"baskets":55`, `"baskets":-1`),
    (`"baskets":55`, `"baskets":9223372036854775807`),
    (`"day":2`, `"day":-7`),
    (`"source":{"column":2`, `"source":{"column":-9223372036854775807`),
    (`"source":{"column":2,"row":2}`, `"source":{"column":3,"row":3}`),
    (`"crop":"roses"`, `"crop":"roses","set_to":{"column":3,"row":3}`),
    ("bakkar", "amrani"),
    ("cliff", "crossing"),
  )
  tab.store(:local, "oasis", json.encode(Oasis(:cliff).tomorrow()).replace(good, bad))
  tab.reload()
  expect text(tab, "#day, #baskets") == "Day 1 | 40 baskets"
  pass_day(tab)
  tab.reload()
  expect text(tab, "#day, #baskets") == "Day 2 | 55 baskets"
}

test "a damaged save is offered until the notice is closed, through building and days" {
  tab = open_tab("/")
  pass_day(tab)
  edited = (tab.stored(:local, "oasis") else panic("nothing was saved")).replace("bakkar", "amrani")
  reload_with(tab, edited)
  expect text(tab, "#day, #baskets") == "Day 1 | 40 baskets" and tab.is_visible(notice)

  use(tab, "barley", "E3")
  tab.click("Undo")
  pass_day(tab)
  expect text(tab, "#day, #baskets") == "Day 2 | 55 baskets"
  expect download(tab) == edited and tab.is_visible(notice)

  tab.click("Close the notice")
  expect not tab.is_visible(notice)
  tab.reload()
  expect text(tab, "#day, #baskets") == "Day 2 | 55 baskets" and not tab.is_visible(notice)
}

test "the download is the save that just failed, and not an earlier one" {
  tab = open_tab("/")
  reload_with(tab, "first")
  pass_day(tab)
  reload_with(tab, "second")
  expect tab.is_visible(notice) and download(tab) == "second"
}

type Past = untouched | in_a_round | with_work_to_undo | told_of_another | told_of_the_same
type Arrival = before_loading | from_another_tab | while_asleep

test "however a damaged save arrives, no step replaces it without offering its text" {
  set_time_limit(240s)
  (past, arrival) = (Past.all[each(0..Past.all.size)], Arrival.all[each(0..Arrival.all.size)])
  tab = open_blank_tab()
  if past == :told_of_another { tab.store(:local, "oasis", "an earlier one") }
  if past == :told_of_the_same { tab.store(:local, "oasis", "damaged") }
  tab.visit("/")
  if past == :in_a_round { tab.press("p") }
  if past == :told_of_the_same { tab.click("Close the notice") }
  has_played = past is :with_work_to_undo | :told_of_the_same
  if has_played { use(tab, "barley", "G4") }

  tab.store(:local, "oasis", "damaged", is_heard: arrival == :from_another_tab)
  if arrival == :before_loading { tab.reload() }
  is_kept = has_played and arrival != :before_loading
  words = if is_kept { kept_notice } else { notice }
  expect text(tab, "#baskets") == if is_kept { "30 baskets" } else { "40 baskets" }
  expect arrival == :while_asleep or tab.is_visible(words)

  // A tab that slept has to speak up as soon as it replaces the save, and ending a day always does.
  take_step(tab, each(Step.sow, Step.clear, Step.undo, Step.skip, Step.found))
  if tab.stored(:local, "oasis") == "damaged" {
    for key in ["p", "s"] { tab.press(key) }
  }

  expect tab.stored(:local, "oasis") != "damaged"
  expect tab.is_visible(words) and download(tab) == "damaged"
}

test "a tab that has a game open doesn't give it up for a damaged save" {
  tab = open_game(thirsty_oasis())
  tab.store(:local, "oasis", "first", is_heard: each(false, true))
  pass_day(tab)
  expect tab.is_visible(kept_notice) and download(tab) == "first"
  tab.reload()
  expect text(tab, "#day") == "Day 41"
}

test "whatever the damage, the download has just that text" {
  set_time_limit(120s)
  save = json.encode(Oasis(:cliff).tomorrow())
  tab = open_tab("/")
  for damaged in [
    "", " ", "null", "\{}", save[..save.size - 1], "{save}{save}", "\u{feff}{save}",
    " \r\n<b>é 🌴</b>\u{0}\n", "[".repeat(100_000),
  ] {
    reload_with(tab, damaged)
    pass_day(tab)
    expect download(tab) == damaged
  }
}

test "a damaged save is offered even if there's no room to keep a copy" {
  tab = open_tab("/")
  tab.set_storage_full(true)
  use(tab, "barley", "E3")
  tab.store(:local, "oasis", "first", is_heard: each(false, true))
  for _ in 0..2 { pass_day(tab) }
  expect download(tab) == "first"
}

test "a closed notice stays closed, unless a reload finds the damaged save still there" {
  tab = open_tab("/")
  reload_with(tab, "first")
  tab.click("Close the notice")
  tab.reload()
  tab.click("Close the notice")
  tab.set_storage_full(each(false, true))
  for _ in 0..2 { pass_day(tab) }
  expect text(tab, "#day") == "Day 3" and not tab.is_visible("Download the old save")
}

test "each of two tabs keeps its notice while the other plays" {
  first = open_tab("/")
  reload_with(first, "first")
  second = open_tab("/")
  pass_day(second)
  expect download(second) == "first"
  second.click("Close the notice")
  expect text(first, "#day") == "Day 2" and download(first) == "first"
}

test "the notice works by keyboard, and so does the game before and after it's closed" {
  set_time_limit(120s)
  tab = open_tab("/")
  reload_with(tab, "first")
  for key in ["p", "s", "tab", "enter"] { tab.press(key) }
  expect tab.downloads().map(file => file.text()) == ["first"] and tab.is_visible(notice)
  for key in ["tab", "enter", "p", "s"] { tab.press(key) }
  expect text(tab, "#day") == "Day 3" and not tab.is_visible(notice)
}

test "on a phone the notice comes into view, and it and the map both take a tap" {
  set_time_limit(120s)
  tab = open_on_phone()
  for button in ["How to play", "Back to the oasis"] { tab.tap(button) }
  expect tab.bounding_box(css("h1")).y < 0.0
  tab.store(:local, "oasis", "first")
  expect tab.bounding_box(css(".lost-save")).y >= 0.0
    and not tab.overflows_horizontally(css("html"))
  for target in [css("#cell-E6"), "Download the old save", "Close the notice"] { tab.tap(target) }
  expect text(tab, "#baskets") == "30 baskets" and not tab.is_visible(notice)
  expect tab.downloads().map(file => file.text()) == ["first"]
}

fn is_notice_in_sight(tab: BrowserTab, window: (Int, Int)) -> Bool {
  [css(".lost-save"), "Download the old save", "Close the notice"].all(
    part => is_in_sight(tab, part, window)
  )
}

test "on a phone the notice is in sight after a reload, even from the foot of the page" {
  set_time_limit(120s)
  tab = open_on_phone()
  if each(false, true) { tab.focus("New oasis") }
  reload_with(tab, "first")
  expect is_notice_in_sight(tab, (390, 800))
}

test "in any window, however far it's scrolled and however the damage comes, the notice is in sight" {
  set_time_limit(240s)
  window = windows[each(0..windows.size)]
  tab = open_tab("/")
  tab.resize(window.0, window.1)
  for distance in [0.0, 150.0, 5000.0] {
    for arrival in Arrival.all {
      tab.scroll_by(css("#hint"), 0.0, distance)
      tab.store(:local, "oasis", "damaged", is_heard: arrival == :from_another_tab)
      if arrival == :before_loading { tab.reload() }
      if arrival == :while_asleep { tab.press("s") }
      wait(1s)
      expect is_notice_in_sight(tab, window)

      // A second reload finds the notice there before it, and scrolled away.
      if arrival == :before_loading {
        tab.scroll_by(css("#hint"), 0.0, distance)
        tab.reload()
        expect is_notice_in_sight(tab, window)
      }

      tab.click("Close the notice")
      tab.press("s")
      wait(6s)
    }
  }
}

test "with no notice to show, a reload keeps the page where it was scrolled" {
  set_time_limit(120s)
  tab = open_on_phone()
  if each(false, true) {
    reload_with(tab, "first")
    tab.click("Close the notice")
  }

  pass_day(tab)
  tab.scroll_by(css("#hint"), 0.0, 150.0)
  before = tab.bounding_box(css("h1"))
  tab.reload()
  expect before.y < 0.0 and tab.bounding_box(css("h1")) == before
}

test "in any window, the notice covers no other part of the game" {
  set_time_limit(120s)
  tab = open_tab("/")
  reload_with(tab, "first")
  for (width, height) in [(320, 568), (800, 450), (993, 450), (1093, 500), (1280, 800)] {
    tab.resize(width, height)
    box = tab.bounding_box(css(".lost-save"))
    parts = tab.bounding_boxes(css("header, .stage, .goal, .toolbar, aside"))
    expect parts.size == 5 and not parts.any(part => part.overlaps(box))
  }
}
