// What the player is told of a save that can't be read.
import test_tabs { BrowserTab, open_tab }
import ./helpers { pass_day, text, use }

with test_tabs

const notice = "Your saved oasis couldn't be read, so this is a new camp."

fn reload_with(tab: BrowserTab, save: Str) {
  tab.store(:local, "oasis", save, is_heard: false)
  tab.reload()
}

fn download(tab: BrowserTab) -> Text {
  before = tab.downloads().size
  tab.click("Download the old save")
  tab.downloads()[before].text()
}

test "a first visit and a sound save show no notice" {
  tab = open_tab("/")
  always(
    () => not tab.is_visible(notice),
    () => {
      pass_day(tab)
      tab.reload()
    },
  )
  expect text(tab, "#day, #baskets") == "Day 2 | 55 baskets" and not tab.is_visible(notice)
}

test "a damaged save is offered until the notice is closed, through building and days" {
  tab = open_tab("/")
  pass_day(tab)
  edited = (tab.stored(:local, "oasis") else panic("nothing was saved")).replace("bakkar", "amrani")
  reload_with(tab, edited)
  expect text(tab, "#day, #baskets") == "Day 1 | 40 baskets" and tab.is_visible(notice)

  use(tab, "barley", "E3")
  tab.click("Undo")
  pass_day(tab)
  expect text(tab, "#day, #baskets") == "Day 2 | 55 baskets"
  expect download(tab) == edited and tab.is_visible(notice)

  tab.click("Close the notice")
  expect not tab.is_visible(notice)
  tab.reload()
  expect text(tab, "#day, #baskets") == "Day 2 | 55 baskets" and not tab.is_visible(notice)
}

test "the download is the save that just failed, and not an earlier one" {
  tab = open_tab("/")
  reload_with(tab, "first")
  pass_day(tab)
  reload_with(tab, "second")
  expect tab.is_visible(notice) and download(tab) == "second"
}
