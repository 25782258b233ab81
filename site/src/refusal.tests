// What the player is told when work is refused for want of water.
import test_tabs { css, open_tab }
import ./helpers { about, open_game, text, use }
import ./rules/cell { Cell, all_cells }
import ./rules/land { Land }
import ./rules/layout { Work }
import ./rules/oasis { Oasis }
import ./rules/sample_oases {
  crowded_oasis, days_at_the_brink, oasis_in_need_of_a_short_cut, oasis_in_need_of_shade,
}
import ./words

const no_room = "The keeper can't find room for every plot in today's and tomorrow's rounds. Save water elsewhere first."

const then_no_room =
  "The keeper then can't find room for every plot in today's and tomorrow's rounds."

test "a refusal says only that the keeper can't find room" with test_tabs {
  tab = open_game(crowded_oasis())
  use(tab, "melons", "H6")
  expect text(tab, ".toast") == "{no_room} ×" and text(tab, "#hint") == "Sand. {no_room}"
  expect text(tab, "#baskets") == "532 baskets"
}

test "a refused clearing of a plot names the plot that it shades" with test_tabs {
  tab = open_game(oasis_in_need_of_shade())
  use(tab, "clear", "E7")
  reason = "Clearing this takes shade from E8. {then_no_room}"
  expect text(tab, ".toast") == "{reason} ×" and text(tab, "#hint") == reason
  expect about(tab, "E7").contains("melons")
  use(tab, "clear", "E8")
  expect about(tab, "E8") == "E8: Sand."
}

test "a refused clearing of a channel names the plots that draw from it" with test_tabs {
  tab = open_game(oasis_in_need_of_a_short_cut())
  use(tab, "clear", "")
  reason = "Clearing this changes the route to F5 and G4. {then_no_room}"
  tab.hover(css("#cell-F4"))
  expect text(tab, "#hint") == reason
  use(tab, "clear", "F4")
  expect text(tab, ".toast") == "{reason} ×" and about(tab, "F4").starts_with("F4: A channel")
}

fn tight_oases() -> List<Oasis> {
  Land.all.flat_map(land => [u64(1), 2, 3].flat_map(seed => days_at_the_brink(land, seed)))
}

// What the player is told, if the work is refused although nothing but water stands in its way.
fn want_of_water(oasis: Oasis, work: Work, cell: Cell) -> Text? {
  if not oasis.layout.allows(work, cell) or oasis.price(work) > oasis.baskets { return none }
  _ = oasis.after(work, cell) catch refusal { return words.refusal(refusal) }
  none
}

test "whatever is dug or sown at the brink, a refusal says only that no room was found" {
  set_time_limit(120s)
  oases = tight_oases()
  for work in [Work.dig, :sow(:barley), :sow(:roses), :sow(:melons)] {
    said = oases.flat_map(oasis => all_cells.filter_map(cell => want_of_water(oasis, work, cell)))
    expect said.size > 0
    for sentence in said { expect sentence == no_room }
  }
}

// This goes by the map and today's gates, and not by comparing two layouts as the game does.
fn plain_cause(oasis: Oasis, cleared: Cell) -> Text {
  plot = oasis.layout.plot_at(cleared)
  var names = List<Text>()
  for column in 0..12 {
    for row in 0..12 {
      cell = Cell(column, row)
      request = (oasis.rota.served + oasis.rota.waiting).first_where(it => it.plot == cell)
      gate = request?.gate.cell else continue
      if gate == cleared or ((plot?.palms else 0) > 0 and cell.is_beside(cleared)) {
        names.push(cell.name())
      }
    }
  }

  last = names.pop() else panic("this clearing costs no plot anything")
  listed = if names.is_empty() { last } else { "{names.join(", ")} and {last}" }
  if plot is none { "changes the route to {listed}" } else { "takes shade from {listed}" }
}

test "whatever is cleared at the brink, a refusal names just the plots that it would cost" {
  set_time_limit(120s)
  var plots = 0, channels = 0
  for oasis in tight_oases() {
    for cell in all_cells {
      said = want_of_water(oasis, :clear, cell) else continue
      expect said == "Clearing this {plain_cause(oasis, cell)}. {then_no_room}"
      if oasis.layout.network.has(cell) { channels += 1 } else { plots += 1 }
    }
  }

  expect plots > 0 and channels > 0
}
