// Playing on while the game can't be saved, and what the player is told.
import json
import random
import test_tabs { BrowserTab, css, open_tab, role, wait }
import ./helpers { Step, about, is_in_sight, open_game, pass_day, take_step, text, use, windows }
import ./rules/helpers as rule_helpers { at }
import ./rules/oasis { Oasis }
import ./rules/sample_oases { great_oasis, oasis_with_dry_silt }
import ./tools { Tool }
import ./words

with test_tabs

const sign = "This game isn't being saved."

test "the game goes on when the browser can't save it" {
  tab = open_tab("/")
  tab.set_storage_full(true)
  use(tab, "barley", "E3 G4")
  pass_day(tab)
  expect text(tab, "#day, #baskets") == "Day 2 | 43 baskets"
}

test "the sign stays through twenty days that aren't saved, and goes with the first that is" {
  set_time_limit(120s)
  tab = open_tab("/")
  tab.resize(each(1280, 390), 800)
  pass_day(tab)
  tab.set_storage_full(true)
  expect not tab.is_visible(sign)
  use(tab, "barley", "E3")
  expect tab.texts(role(:alert)) == [sign] and not tab.screen().contains("Dismiss")

  box = tab.bounding_box(role(:alert))
  expect not tab.bounding_boxes(css(".tool")).any(tool => tool.overlaps(box))
  for tool in Tool.all { use(tab, tool.name, "") }
  tab.click(role(:alert))
  tab.press("escape")
  for _ in 0..20 { tab.click("Skip to dawn") }
  expect text(tab, "#day, #baskets") == "Day 22 | 425 baskets" and tab.is_visible(sign)

  tab.set_storage_full(false)
  tab.click("Skip to dawn")
  expect not tab.is_visible(sign)
  tab.reload()
  expect text(tab, "#day, #baskets") == "Day 23 | 444 baskets" and not tab.is_visible(sign)
}

// Whether a reload would bring back the game that's shown. The steps only work on these squares.
fn is_kept(tab: BrowserTab) -> Bool {
  kept = json.try_decode<Oasis>(tab.stored(:local, "oasis") else "") else return false
  text(tab, "#day, #baskets") == "Day {kept.day} | {kept.baskets} baskets"
    and ["E3", "C6"].all(name => {
      about(tab, name) == "{name}: {words.place(kept.layout, kept.forecast(), at(name))}"
    })
}

test "whatever is played and whenever storage fills, the sign shows just if a reload would lose play" {
  set_time_limit(240s)
  var rng = random.new(each(1, 2, 3)), seen = Set<Bool>()
  tab = open_game(Oasis(:cliff).tomorrow())
  tab.set_frame_rate(4)
  for turn in 0..40 {
    match rng.below(16) {
      0..=3 => tab.set_storage_full(rng.below(2) == 0)
      4 => tab.reload()
      5 => {
        other = json.encode(Oasis(:cliff)).replace(`"day":1`, "\"day\":{100 * turn + 100}")
        tab.store(:local, "oasis", other)
      }
      else => take_step(tab, Step.all[rng.below(Step.all.size)])
    }

    expect tab.is_visible(sign) == not is_kept(tab)
    _ = seen.add(tab.is_visible(sign))
  }

  expect seen.size == 2
}

test "a game that's open can be saved again once the site's data is cleared to make room" {
  tab = open_game(Oasis(:cliff).tomorrow())
  tab.set_storage_full(true)
  pass_day(tab)
  tab.store(:local, "oasis", none, is_heard: each(false, true))
  pass_day(tab)
  expect tab.is_visible(sign)
  tab.set_storage_full(false)
  pass_day(tab)
  expect text(tab, "#day") == "Day 5" and is_kept(tab) and not tab.is_visible(sign)
}

test "in any window the sign moves no square or tool, stays in sight, and leaves the game in reach" {
  set_time_limit(240s)
  window = windows[each(0..windows.size)]
  tab = open_game(oasis_with_dry_silt())
  tab.resize(window.0, window.1)
  tab.set_storage_full(true)
  controls = css(".square, .tool, .controls button")
  before = tab.bounding_boxes(controls)
  tab.press("s")
  expect tab.is_visible(sign) and tab.bounding_boxes(controls) == before

  // A toast and a button's preview have their own places in the window.
  use(tab, "barley", "A1")
  expect tab.is_visible("That's solid rock.")
  for target in ["New oasis", css("#dry-plots button:first-child"), css("#tool-look")] {
    tab.focus(target)
    expect is_in_sight(tab, role(:alert), window)
  }

  // At one end of the scroll or the other, each control is clear of the sign.
  wait(5s)
  var is_clear = List<List<Bool>>()
  for distance in [-5000.0, 5000.0] {
    tab.scroll_by(css("#hint"), 0.0, distance)
    expect is_in_sight(tab, role(:alert), window)
    box = tab.bounding_box(role(:alert))
    is_clear.push(tab.bounding_boxes(controls).map(control => not control.overlaps(box)))
  }

  for control in 0..before.size { expect is_clear.any(end => end[control]) }
}

test "the sign isn't shut out by a dialog that's open as the save fails, and covers none of it" {
  set_time_limit(120s)
  is_last_goal = each(false, true)
  tab = open_game(if is_last_goal { great_oasis(:cliff).tomorrow() } else { Oasis(:cliff) })
  tab.resize(390, 700)
  tab.set_frame_rate(4)
  tab.set_storage_full(true)
  tab.click("Open the spring")
  if not is_last_goal { tab.click("How to play") }
  wait(13s)

  // What's behind a dialog can't be pointed at, or read by a screen reader.
  tab.hover(role(:alert))
  expect tab.texts(role(:alert)) == [sign]
  expect not tab.bounding_box(css("dialog")).overlaps(tab.bounding_box(role(:alert)))
  tab.click(if is_last_goal { "Keep tending it" } else { "Back to the oasis" })
  expect tab.texts(role(:alert)) == [sign] and is_in_sight(tab, role(:alert), (390, 700))
}
