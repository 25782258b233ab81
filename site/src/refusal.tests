// What the player is told when work is refused for want of water.
import test_tabs { css, open_tab }
import ./helpers { open_game, text, use }
import ./rules/plans { crowded_oasis }

const no_room = "The keeper can't find room for every plot in today's and tomorrow's rounds. Save water elsewhere first."

test "a refusal says only that the keeper can't find room" with test_tabs {
  tab = open_game(crowded_oasis())
  use(tab, "melons", "H6")
  expect text(tab, ".toast") == "{no_room} ×" and text(tab, "#hint") == "Sand. {no_room}"
  expect text(tab, "#baskets") == "532 baskets"
}

test "the help says that the keeper tries just one order" with test_tabs {
  tab = open_tab("/")
  tab.click("How to play")
  expect tab.has_text(
    css("dialog"),
    "The keeper goes down the line once, and may refuse work that a different order would have allowed.",
  )
}
