import json
import test_tabs { BoundingBox, BrowserTab, css, open_blank_tab, open_tab, wait }
import ./rules/oasis { Oasis }

// Picks up a tool, and presses Enter on each of the named cells. A click on the map would need
// layout, and so move the test to Chromium, which is much slower.
pub fn use(tab: BrowserTab, tool: Str, cells: Str) {
  tab.click(css("#tool-{tool}"))
  for name in cells.words() { tab.press_in(css("#cell-{name}"), "enter") }
}

pub fn text(tab: BrowserTab, selector: Str) -> Text { tab.texts(css(selector)).join(" | ") }

pub fn about(tab: BrowserTab, cell: Str) -> Text {
  tab.attribute(css("#cell-{cell}"), "aria-label") else panic("the cell has no label")
}

pub fn pass_day(tab: BrowserTab) {
  tab.click("Open the spring")
  tab.click("Skip to dawn")
}

pub type Step = sow | clear | undo | open_or_pause | skip | wait_a_day | found

pub fn take_step(tab: BrowserTab, step: Step) {
  match step {
    :sow => use(tab, "barley", "E3")
    :clear => use(tab, "clear", "C6")
    :undo => tab.press("z")
    :open_or_pause => tab.press("p")
    :skip => tab.press("s")
    :wait_a_day => wait(13s)
    :found => for button in ["New oasis", "Begin"] { tab.click(button) }
  }
}

pub fn open_game(oasis: Oasis) -> BrowserTab {
  tab = open_tab("/")
  tab.store(:local, "oasis", json.encode(oasis))
  tab
}

pub fn open_on_phone() -> BrowserTab {
  tab = open_blank_tab()
  tab.add_touch_screen()
  tab.resize(390, 800)
  tab.visit("/")
  tab
}

pub fn is_inside(inner: BoundingBox, outer: BoundingBox) -> Bool {
  outer.x <= inner.x
    and outer.y <= inner.y
    and inner.x + inner.width <= outer.x + outer.width
    and inner.y + inner.height <= outer.y + outer.height
}

// Phones either way up, and windows on each side of where the layout changes.
pub const windows: List<(Int, Int)> = [
  (320, 568), (390, 800), (667, 375), (800, 600), (960, 540), (1093, 500), (1280, 800),
]

// Whether all of an element is in the window, and clear of the parts that stay put as it scrolls.
pub fn is_in_sight(tab: BrowserTab, target: Str, window: (Int, Int)) -> Bool {
  box = tab.bounding_box(target)
  parts =
    css("body:not(:has(dialog)) .controls:not(:focus-within), .for-button #hint, .unsaved, .toast")
  covers = if tab.count(parts) > 0 { tab.bounding_boxes(parts) } else { [] }
  is_inside(box, BoundingBox { x: 0.0, y: 0.0, width: F64(window.0), height: F64(window.1) })
    and covers.all(part => part == box or not part.overlaps(box))
}
