// Seeing the button that has the keyboard's focus. These all need Chromium.
import test_tabs { BrowserTab, css }
import ./helpers { is_in_sight, is_inside, open_game, windows }
import ./rules/sample_oases { oasis_with_dry_silt, thirsty_oasis }

with test_tabs

test "in a short, narrow window, Tab doesn't go to a button behind the bar" {
  set_time_limit(120s)
  window = each((960, 540), (800, 600))
  tab = open_game(oasis_with_dry_silt())
  tab.resize(window.0, window.1)
  for button in ["Water F8 today", "Water G7 today", "How to play", "New oasis"] {
    for _ in 0..30 {
      if not tab.is_focused(button) { tab.press("tab") }
    }

    expect tab.is_focused(button) and is_in_sight(tab, button, window)
  }
}

const focused_button = css(":is(button, [role=button]):focus")

// Presses a key until a button has the focus, and returns how many buttons it came to.
fn go_to(tab: BrowserTab, last: Str, key: Str, window: (Int, Int)) -> Int {
  var buttons = 0
  while not tab.is_focused(last) {
    tab.press(key)
    if tab.count(focused_button) == 0 { continue }
    expect is_in_sight(tab, focused_button, window)
    buttons += 1
  }

  buttons
}

test "in any window, each button that Tab comes to either way is wholly in sight" {
  set_time_limit(240s)
  (window, is_crowded) = (windows[each(0..windows.size)], each(false, true))
  tab = open_game(oasis_with_dry_silt())
  tab.resize(window.0, window.1)
  tab.reload()  // A phone's map opens zoomed in.

  // The notice, the sign and the toast for the first goal all take room from the window.
  if is_crowded {
    tab.store(:local, "oasis", "damaged")
    tab.set_storage_full(true)
    tab.press("s")
    expect tab.count(css(".lost-save, .unsaved, .toast")) == 3
  }

  first = if is_crowded { "Download the old save" } else { css(".zoomable-frame") }
  tab.focus(first)
  expect go_to(tab, "New oasis", "tab", window) >= 15
  expect go_to(tab, first, "shift+tab", window) >= 15
}

test "a dry plot's button comes into sight from wherever it's scrolled, clear of its own preview" {
  set_time_limit(240s)
  window = each((320, 568), (667, 375), (960, 540))
  tab = open_game(thirsty_oasis())
  tab.resize(window.0, window.1)
  button = css("#dry-plots button:last-child")
  for top in -40..window.1 by 30 {
    tab.focus("How to play")
    tab.scroll_by(css(".controls"), 0.0, tab.bounding_box(button).y - F64(top))
    tab.press("shift+tab")
    expect tab.is_focused(button) and is_in_sight(tab, button, window)
  }
}

test "each dialog's buttons are in sight when Tab comes to them, and so is the one that opened it" {
  set_time_limit(120s)
  (opener, last) = each(("How to play", "Back to the oasis"), ("New oasis", "Begin"))
  tab = open_game(oasis_with_dry_silt())
  tab.resize(667, 375)
  tab.press_in(opener, "enter")
  expect go_to(tab, last, "tab", (667, 375)) > 0
  expect is_inside(tab.bounding_box(last), tab.bounding_box(css("dialog")))
  tab.press("escape")
  expect tab.is_focused(opener) and is_in_sight(tab, opener, (667, 375))
}
