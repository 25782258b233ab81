// Seeing the square that's to be built on, at any zoom and in any window. These all need Chromium.
import test_tabs { BoundingBox, css, open_tab }
import ./helpers { about, is_inside, open_game, use }
import ./rules/cell { all_cells }
import ./rules/land { Land }
import ./rules/sample_oases { great_oasis, thirsty_oasis }

with test_tabs

const stage = css(".stage")

test "the arrow keys don't lead off the edge of a zoomed map" {
  set_time_limit(120s)
  tab = open_tab("/")
  for _ in 0..2 { tab.click("Zoom in") }
  tab.focus(css("#cell-E5"))
  for _ in 0..7 { tab.press("right") }
  expect tab.is_focused(css("#cell-L5"))
  expect tab.bounding_box(css("#cell-L5")).overlaps(tab.bounding_box(stage))
}

test "the square that Enter builds on stays marked when the mouse moves away" {
  set_time_limit(120s)
  tab = open_tab("/")
  tab.focus(css("#cell-G7"))
  tab.press("right")
  tab.hover(css("#cell-J9"))
  tab.hover(css("#tool-look"))
  expect tab.is_focused(css("#cell-H7"))
  expect tab.bounding_box(css(".cursor")) == tab.bounding_box(css("#cell-H7"))
}

test "wherever the keys go, the square is marked and in plain sight, at any zoom" {
  set_time_limit(240s)
  (width, height, zooms) = each((1280, 800, 0), (1280, 800, 1), (1280, 800, 2), (390, 800, 1))
  tab = open_tab("/")
  tab.resize(width, height)
  for _ in 0..zooms { tab.click("Zoom in") }
  (frame, card) = (tab.bounding_box(stage), tab.bounding_box(css(".goal")))

  // Tab comes in at E5, and then the arrows visit each corner and the middle of each side.
  tab.focus(css(".zoomable-frame"))
  for (key, presses) in [
    ("tab", 1), ("up", 4), ("right", 7), ("down", 5), ("down", 6), ("left", 5), ("left", 6),
    ("up", 5), ("up", 6),
  ] {
    for _ in 0..presses { tab.press(key) }
    square = tab.bounding_box(css(".square:focus"))
    expect is_inside(square, frame) and not square.overlaps(card)
    expect tab.bounding_boxes(css(".cursor")).has(square)
  }

  expect tab.is_focused(css("#cell-A1"))
}

test "a click on a zoomed map builds there and doesn't move the map, even after the keys have" {
  set_time_limit(120s)
  tab = open_tab("/")
  use(tab, "house", "")
  tab.click("Zoom in")
  tab.press_in(css("#cell-G7"), "right")
  before = tab.bounding_box(css("#cell-F7"))
  tab.click(css("#cell-F7"))
  expect about(tab, "F7").starts_with("F7: The Chaoui house.")
  expect tab.bounding_boxes(css("#cell-F7, .cursor")) == [before, before]
}

test "the goal doesn't cover the camp on a small laptop" {
  set_time_limit(120s)
  tab = open_game(thirsty_oasis())
  tab.resize(1093, 500)  // This is a screen of 1366 by 768, scaled to 125%.
  expect not tab.bounding_box(css("#cell-F2")).overlaps(tab.bounding_box(css(".goal")))
}

// The Crossing has squares to build on nearest the top of the map, and this goal's card is tallest.
test "in any window, the goal leaves the middle of every square free to click" {
  set_time_limit(240s)
  var oasis = great_oasis(:crossing)
  while oasis.goals_met < 4 { oasis = oasis.tomorrow() }
  expect oasis.goal()?.title == "A village"
  tab = open_game(oasis)
  for width in [800, 993, 1024, 1093, 1180, 1279, 1280, 1366, 1440, 1920] {
    for height in [450, 500, 559, 560, 600, 640, 688, 719, 720, 900] {
      tab.resize(width, height)
      card = tab.bounding_box(css(".goal"))
      for at, square in tab.bounding_boxes(css(".square")) {
        if Land.crossing.ground(all_cells[at]) == :rock { continue }
        (x, y) = (square.x + square.width / 2.0, square.y + square.height / 2.0)
        expect not is_inside(BoundingBox { x, y, width: 0.0, height: 0.0 }, card)
      }
    }
  }
}
