import ./goal { Measure }
import ./helpers { at, names }
import ./moves { after_moves, play }
import ./refusals { worse_off }
import ./rota { minutes_needed }
import ./sample_oases { crowded_oasis, great_oasis }

// Nine plots of melons are more than one day can water.
fn overgrown() -> Oasis {
  after_moves(:cliff, "dD7 dG4 hF6 hE8 mE3 mG3 mE5 mF5 mE6 mC7 mE7 mD8")
}

fn dry(oasis: Oasis) -> Text { names(oasis.rota.waiting.map(request => request.plot)) }

test "every land starts with three lush plots" {
  oasis = Oasis(Land.all[each(0..Land.all.size)])
  forecast = oasis.forecast()
  expect forecast.gardens.map(garden => garden.thirst) == [48, 152, 60]
  expect forecast.filling_minutes() == 6 * 15 and forecast.spare_minutes() == 1440 - 90 - 260
  expect oasis.tomorrow().baskets == 40 + 4 + 8 + 3
}

test "a longer branch takes time from every family" {
  near = play(Oasis(:cliff), "bG4").forecast()
  far = play(Oasis(:cliff), "dG4 dH4 dH3 dI3 bI2").forecast()
  expect far.filling_minutes() == near.filling_minutes() + 60
  expect far.shares[0].minutes < near.shares[0].minutes
  expect far.shares[1].minutes < near.shares[1].minutes
}

test "a plot draws by the shortest route, even when a longer one has to fill anyway" {
  // The roses at C5 leave D5, which the melons still need, for the new channel beside the spring.
  today = play(Oasis(:cliff), "dC4").forecast()
  expect today.garden_at(at("C5"))?.turn?.job.channel.cell == at("C4")
  expect today.filling_minutes() == 7 * 15
}

test "work has to be paid for, down to the last basket" {
  spent = play(Oasis(:cliff), "mE3 rG4")
  expect spent.baskets == 0
  expect spent.after(:dig, at("D7")) fails Refusal.too_poor(3)
}

test "the last plot stays, so that the water has somewhere to go" {
  expect play(Oasis(:cliff), "xF3 xC5 xC6") fails Refusal.last_plot
}

test "the newest plots wait first, and building doesn't cost them tomorrow's turn" {
  expect dry(overgrown()) == "E7 D8"
  next = play(overgrown().tomorrow(), "mG5")
  expect names(next.owed()) == "E7 D8" and dry(next) == "E6 C7 G5"
}

// Fourteen plots of melons, of which only C5 has palms.
fn melon_field() -> Oasis {
  after_moves(
    :cliff,
    "xF3 dD7 dC7 dB7 dB8 dA7 dE7 dF7 dG7 dH7 dE5 dE3 hA11 hB4 hG10 hJ8 hH4 mC5 mF3 mC4 mG4 mF5 mD2 mE6 mA8 mB9 mA6 mG6 mI7 mG8",
  )
}

test "a plot that's never dry lives on time that no other plot could use" {
  var oasis = melon_field(), dry_days = List.filled(14, 0)
  for _ in 0..60 {
    for i, garden in oasis.forecast().gardens { dry_days[i] += Int(garden.turn is none) }

    // By the fourth day every other plot has been dry, and has gone ahead of C5 in the line.
    rota = oasis.rota
    rest = rota.served.filter(it => it.plot != at("C5"))
    expect oasis.day < 4 or rota.waiting.all(it => minutes_needed(rota.network, rest + [it]) > 1440)
    oasis = oasis.tomorrow()
  }

  expect dry_days == [27, 0, 27, 27, 27, 28, 28, 28, 28, 28, 28, 28, 28, 28]
}

test "palms can end a shortage" {
  expect dry(play(overgrown(), "pE5 pE5 pE6 pE6 pE7 pE7 pF5")) == ""
}

test "a plot is refused if it would leave another dry for two days" {
  sprawl = play(overgrown(), "dH4 dH5 dH6 dH7 dH8 dH9 dH10 dH11 hJ7 hJ10 hF10")
  full = play(sprawl, "mI7 mI8 mI9 mI10 mI11")
  expect play(full, "mG11") fails Refusal.too_little_water
}

test "the keeper tries one order, and may refuse work that another would allow" {
  expect crowded_oasis().after(:sow(:melons), at("H6")) fails Refusal.too_little_water
  layout = crowded_oasis().layout.after(:sow(:melons), at("H6"))
  today = "F3 C6 G4 G8 F6 G6 H7 H6".words().list().map(name => at(name))
  expect minutes_needed(layout.network, requests(layout).filter(it => today.has(it.plot))) == 1355
  expect minutes_needed(layout.network, requests(layout).filter(it => not today.has(it.plot)))
    == 1414
}

test "a plot that's set elsewhere is none the worse when its shortest route is cleared" {
  free = play(Oasis(:cliff), "dC4").layout
  expect names(worse_off(free, free.after(:clear, at("C4")))) == "C5"
  set = free.after(:draw_from(at("D5")), at("C5"))
  expect worse_off(set, set.after(:clear, at("C4"))).is_empty()
}

test "a goal is rewarded at the next dawn, and just once" {
  five_plots = play(Oasis(:cliff), "bE3 bG4")
  expect five_plots.tomorrow().goals_met == 0
  next = play(five_plots, "bD7").tomorrow()
  expect next.goals_met == 1 and next.baskets == 10 + 27 + 20
  expect next.tomorrow().goals_met == 1 and next.tomorrow().baskets == 57 + 27
}

test "every goal can be met on every land" {
  oasis = great_oasis(Land.all[each(0..Land.all.size)])
  expect oasis.tomorrow().tomorrow().goal() is none
}

test "a dry plot counts against its family, and toward no goal" {
  // G7 is silt, and has to wait along with both of the fourth family's plots.
  today = play(overgrown(), "dG5 dG6 mG7").forecast()
  expect today.shares.map(share => share.dry_plots) == [0, 0, 1, 2]
  expect [Measure.plots, :families, :silt].map(measure => measure.of(today)) == [9, 3, 0]
  expect Measure.harvest.of(today) == 3 + 2 + 7 * 7
}

test "a goal with two targets needs both" {
  today = overgrown().forecast()
  expect goals[2].targets == [(Measure.families, 3), (Measure.plots, 10)]
  expect Measure.families.of(today) == 3 and Measure.plots.of(today) == 9
  expect not goals[2].is_met_by(today)
}

test "a palm counts toward the grove even on a day when its plot is dry" {
  oasis = play(overgrown(), "pD8")
  expect dry(oasis) == "E7 D8" and Measure.palms.of(oasis.forecast()) == 4
}
