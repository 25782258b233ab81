// What the player is told while the game can't be saved.
import test_tabs { css, open_tab, role }
import ./hand { Tool }
import ./helpers { pass_day, text, use }

with test_tabs

const sign = "This game isn't being saved."

test "the sign stays through twenty days that aren't saved, and goes with the first that is" {
  set_time_limit(120s)
  tab = open_tab("/")
  tab.resize(each(1280, 390), 800)
  pass_day(tab)
  tab.set_storage_full(true)
  expect not tab.is_visible(sign)
  use(tab, "barley", "E3")
  expect tab.texts(role(:alert)) == [sign] and not tab.screen().contains("Dismiss")

  box = tab.bounding_box(role(:alert))
  expect not tab.bounding_boxes(css(".tool")).any(tool => tool.overlaps(box))
  for tool in Tool.all { use(tab, tool.name, "") }
  tab.click(role(:alert))
  tab.press("escape")
  for _ in 0..20 { tab.click("Skip to dawn") }
  expect text(tab, "#day, #baskets") == "Day 22 | 425 baskets" and tab.is_visible(sign)

  tab.set_storage_full(false)
  tab.click("Skip to dawn")
  expect not tab.is_visible(sign)
  tab.reload()
  expect text(tab, "#day, #baskets") == "Day 23 | 444 baskets" and not tab.is_visible(sign)
}
