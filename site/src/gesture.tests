// Taps, slides and pinches on the map. These all need Chromium.
import random
import test_tabs { BrowserTab, css, open_tab, wait }
import ./helpers { about, open_on_phone, text, use }

with test_tabs

const stage = css(".stage")

test "a double click plants two palms, and doesn't zoom the map" {
  set_time_limit(120s)
  tab = open_tab("/")
  use(tab, "palm", "")
  before = tab.bounding_box(css("#cell-C6"))
  tab.double_click(css("#cell-C6"))
  expect about(tab, "C6").contains("45% shade")
  expect tab.is_disabled("Zoom out") and tab.bounding_box(css("#cell-C6")) == before
}

test "dragging a zoomed map builds nothing" {
  set_time_limit(120s)
  tab = open_tab("/")
  use(tab, "house", "")
  tab.click("Zoom in")
  tab.drag(css("#cell-F6"), css("#cell-G7"))
  expect text(tab, "#baskets") == "40 baskets"
  tab.click(css("#cell-F6"))
  expect text(tab, "#baskets") == "10 baskets"
}

fn swipe_left(tab: BrowserTab) {
  tab.finger_down(stage, 200.0, 150.0)
  tab.finger_move(stage, 140.0, 150.0)
  tab.finger_up()
}

test "two quick swipes both move the map" {
  set_time_limit(120s)
  tab = open_on_phone()
  before = tab.bounding_box(css("#cell-E6"))
  for _ in 0..2 { swipe_left(tab) }
  expect (before.x - tab.bounding_box(css("#cell-E6")).x).round() == 120.0
}

// The middle of a square, from the corner of the stage.
fn middle(tab: BrowserTab, cell: Str) -> (F64, F64) {
  (square, frame) = (tab.bounding_box(css("#cell-{cell}")), tab.bounding_box(stage))
  (square.x + square.width / 2.0 - frame.x, square.y + square.height / 2.0 - frame.y)
}

test "a short slide moves the map or uses the tool, and never both" {
  set_time_limit(240s)
  (tool, cell, least, most) = each(("clear", "F3", 0, 20), ("barley", "E3", 12, 12))
  tab = open_on_phone()
  use(tab, tool, "")
  for distance in least..=most {
    ((x, y), before) = (middle(tab, cell), about(tab, cell))
    tab.finger_down(stage, x, y)
    tab.finger_move(stage, x - F64(distance), y)
    tab.finger_up()
    (has_moved, was_used) = (middle(tab, cell) != (x, y), about(tab, cell) != before)
    expect has_moved != was_used
    expect (distance != 3 or was_used) and (distance != 20 or has_moved)
    if was_used { tab.press("z") }
    wait(1s)
  }

  expect text(tab, "#baskets") == "40 baskets"
}

test "whatever path a finger or a mouse takes, it uses the tool just if it hasn't moved the map" {
  set_time_limit(240s)
  (is_finger, is_zoomed) = each((true, true), (true, false), (false, true))
  tab = open_on_phone()
  if not is_zoomed { tab.click("Show all") }
  use(tab, "palm", "")
  var rng = random.new(1), seen = Set<Bool>()
  for _ in 0..16 {
    wait(5s)
    (x, y) = middle(tab, "F3")
    if is_finger {
      tab.finger_down(stage, x, y)
    } else {
      tab.point_at(stage, x, y)
      tab.pointer_down()
    }

    // Each stop is within what a browser takes for a tap, and half the paths end where they began.
    var stops = List.filled_by(2, _ => (rng.float() * 14.0, rng.float() * 6.3)), has_moved = false
    if rng.below(2) == 0 { stops.push((0.0, 0.0)) }
    for (reach, angle) in stops {
      (to_x, to_y) = (x + reach * angle.cos(), y + reach * angle.sin())
      if is_finger { tab.finger_move(stage, to_x, to_y) } else { tab.point_at(stage, to_x, to_y) }
      if middle(tab, "F3") != (x, y) { has_moved = true }
    }

    if is_finger { tab.finger_up() } else { tab.pointer_up() }

    // A finger may lift over the next square, where the palm is refused.
    was_used = tab.is_enabled("Undo") or tab.count(css(".toast")) > 0
    expect was_used != has_moved
    _ = seen.add(has_moved)
    tab.press("z")
  }

  expect seen.has(is_zoomed) and (not is_finger or seen.has(false))
}

test "after the map is moved, Enter and the next tap still use the tool" {
  set_time_limit(120s)
  tab = open_on_phone()
  swipe_left(tab)
  tab.press_in(css("#cell-G4"), "enter")
  tab.tap(css("#cell-E3"))
  expect text(tab, "#baskets") == "20 baskets"
}

test "a double tap doesn't zoom the map, even straight after a swipe" {
  set_time_limit(120s)
  tab = open_on_phone()
  use(tab, "look", "")
  swipe_left(tab)
  before = tab.bounding_box(css("#cell-E6"))
  for _ in 0..2 {
    tab.finger_down(stage, 140.0, 150.0)
    tab.finger_up()
  }

  expect tab.bounding_box(css("#cell-E6")) == before
}

test "a pinch keeps its zoom when the fingers lift side by side" {
  set_time_limit(120s)
  tab = open_on_phone()
  before = tab.bounding_box(css("#cell-E6"))
  tab.finger_down(stage, 100.0, 150.0, 1)
  tab.finger_down(stage, 280.0, 150.0, 2)
  tab.finger_move(stage, 180.0, 150.0, 1)
  tab.finger_move(stage, 200.0, 150.0, 2)
  for finger in 1..=2 { tab.finger_up(finger) }
  expect tab.bounding_box(css("#cell-E6")).width < before.width / 2.0
}

test "a tap on the map or on a zoom button keeps the zoom that the last one left" {
  set_time_limit(120s)
  tab = open_on_phone()
  for target in ["Zoom out", css("#cell-E6"), "Zoom out", "Zoom in", css("#cell-E5"), "Zoom in"] {
    tab.tap(target)
    wait(1s)
  }

  expect tab.is_disabled("Zoom in")
}
