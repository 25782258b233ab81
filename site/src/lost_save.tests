// What the player is told of a save that can't be read.
import json
import test_tabs { BrowserTab, open_tab }
import ./helpers { Step, pass_day, take_step, text, use }
import ./rules/oasis { Oasis }

with test_tabs

const notice = "Your saved oasis couldn't be read, so this is a new camp."

fn reload_with(tab: BrowserTab, save: Str) {
  tab.store(:local, "oasis", save, is_heard: false)
  tab.reload()
}

fn download(tab: BrowserTab) -> Text {
  before = tab.downloads().size
  tab.click("Download the old save")
  tab.downloads()[before].text()
}

test "a first visit and a sound save show no notice" {
  tab = open_tab("/")
  always(
    () => not tab.is_visible(notice),
    () => {
      pass_day(tab)
      tab.reload()
    },
  )
  expect text(tab, "#day, #baskets") == "Day 2 | 55 baskets" and not tab.is_visible(notice)
}

test "a damaged save is offered until the notice is closed, through building and days" {
  tab = open_tab("/")
  pass_day(tab)
  edited = (tab.stored(:local, "oasis") else panic("nothing was saved")).replace("bakkar", "amrani")
  reload_with(tab, edited)
  expect text(tab, "#day, #baskets") == "Day 1 | 40 baskets" and tab.is_visible(notice)

  use(tab, "barley", "E3")
  tab.click("Undo")
  pass_day(tab)
  expect text(tab, "#day, #baskets") == "Day 2 | 55 baskets"
  expect download(tab) == edited and tab.is_visible(notice)

  tab.click("Close the notice")
  expect not tab.is_visible(notice)
  tab.reload()
  expect text(tab, "#day, #baskets") == "Day 2 | 55 baskets" and not tab.is_visible(notice)
}

test "the download is the save that just failed, and not an earlier one" {
  tab = open_tab("/")
  reload_with(tab, "first")
  pass_day(tab)
  reload_with(tab, "second")
  expect tab.is_visible(notice) and download(tab) == "second"
}

type Past = untouched | in_a_round | with_work_to_undo | told_of_another | told_of_the_same
type Arrival = before_loading | from_another_tab | while_asleep

test "however a damaged save arrives, no step replaces it without offering its text" {
  set_time_limit(240s)
  tab = open_tab("/")
  (past, arrival) = (Past.all[each(0..Past.all.size)], Arrival.all[each(0..Arrival.all.size)])
  for step in [Step.sow, :clear, :undo, :skip, :found] {
    tab.store(:local, "oasis", none)
    tab.reload()
    damaged = "damaged before {step.name}"
    match past {
      :untouched => {}
      :in_a_round => tab.press("p")
      :with_work_to_undo => use(tab, "barley", "G4")
      :told_of_another => reload_with(tab, "an earlier one")
      :told_of_the_same => {
        reload_with(tab, damaged)
        tab.click("Close the notice")
        use(tab, "barley", "G4")
      }
    }

    tab.store(:local, "oasis", damaged, is_heard: arrival == :from_another_tab)
    if arrival == :before_loading { tab.reload() }
    if arrival != :while_asleep { expect tab.is_visible(notice) }
    baskets = text(tab, "#baskets")
    take_step(tab, step)

    // A tab that slept has to speak up as soon as it replaces the save, or the game that it shows.
    if tab.stored(:local, "oasis") != damaged or text(tab, "#baskets") != baskets {
      expect tab.is_visible(notice)
    }

    for _ in 0..2 { take_step(tab, :found) }
    expect tab.stored(:local, "oasis") != damaged and download(tab) == damaged
  }
}

test "whatever the damage, the download has just that text" {
  save = json.encode(Oasis(:cliff).tomorrow())
  tab = open_tab("/")
  for damaged in [
    "", " ", "null", "\{}", save[..save.size - 1], "{save}{save}", "\u{feff}{save}",
    " \r\n<b>é 🌴</b>\u{0}\n", "[".repeat(100_000),
  ] {
    reload_with(tab, damaged)
    pass_day(tab)
    expect download(tab) == damaged
  }
}

test "a damaged save is offered even if there's no room to keep a copy" {
  tab = open_tab("/")
  tab.set_storage_full(true)
  use(tab, "barley", "E3")
  tab.store(:local, "oasis", "first", is_heard: each(false, true))
  for _ in 0..2 { pass_day(tab) }
  expect download(tab) == "first"
}

test "a closed notice stays closed, unless a reload finds the damaged save still there" {
  tab = open_tab("/")
  reload_with(tab, "first")
  tab.click("Close the notice")
  tab.reload()
  tab.click("Close the notice")
  tab.set_storage_full(each(false, true))
  for _ in 0..2 { pass_day(tab) }
  expect text(tab, "#day") == "Day 3" and not tab.is_visible(notice)
}

test "each of two tabs keeps its notice while the other plays" {
  first = open_tab("/")
  reload_with(first, "first")
  second = open_tab("/")
  pass_day(second)
  expect download(second) == "first"
  second.click("Close the notice")
  expect text(first, "#day") == "Day 2" and download(first) == "first"
}
