// Seeing the button that has the keyboard's focus. These all need Chromium.
import test_tabs { css }
import ./helpers { is_in_sight, open_game }
import ./rules/plans { oasis_with_dry_silt }

with test_tabs

test "in a short, narrow window, Tab doesn't go to a button behind the bar" {
  set_time_limit(120s)
  window = each((960, 540), (800, 600))
  tab = open_game(oasis_with_dry_silt())
  tab.resize(window.0, window.1)
  for button in ["Water F8 today", "Water G7 today", "How to play", "New oasis"] {
    for _ in 0..30 {
      if not tab.is_focused(button) { tab.press("tab") }
    }

    expect tab.is_focused(button) and is_in_sight(tab, button, window)
  }
}
