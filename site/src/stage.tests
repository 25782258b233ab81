// Moving round the map, and seeing the square that's to be built on. These all need Chromium.
import test_tabs { BrowserTab, css }
import ./helpers { open_on_phone }

with test_tabs

const stage = css(".stage")

fn swipe_left(tab: BrowserTab) {
  tab.finger_down(stage, 200.0, 150.0)
  tab.finger_move(stage, 140.0, 150.0)
  tab.finger_up()
}

test "two quick swipes both move the map" {
  set_time_limit(120s)
  tab = open_on_phone()
  before = tab.bounding_box(css("#cell-E6"))
  for _ in 0..2 { swipe_left(tab) }
  expect (before.x - tab.bounding_box(css("#cell-E6")).x).round() == 120.0
}
