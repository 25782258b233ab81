import ./goal { Measure }
import ./helpers { at, names }
import ./refusals { worse_off }
import ./rota { minutes_needed }
import ./sample_oases { crowded_oasis, great_oasis }

fn Oasis.with_each(self, work: Work, cells: Str) -> Oasis {
  var next = self
  for name in cells.words() { next = next.after(work, at(name)) }
  next
}

// Nine plots of melons are more than one day can water.
fn overgrown() -> Oasis {
  rich = Oasis { ..Oasis(:cliff), baskets: 10_000 }
  rich
    .with_each(:dig, "D7 G4")
    .with_each(:raise_house, "F6 E8")
    .with_each(:sow(:melons), "E3 G3 E5 F5 E6 C7 E7 D8")
}

fn dry(oasis: Oasis) -> Text { names(oasis.rota.waiting.map(request => request.plot)) }

test "every land starts with three lush plots" {
  oasis = Oasis(Land.all[each(0..Land.all.size)])
  forecast = oasis.forecast()
  expect forecast.gardens.map(garden => garden.thirst) == [48, 152, 60]
  expect forecast.filling_minutes() == 6 * 15 and forecast.spare_minutes() == 1440 - 90 - 260
  expect oasis.tomorrow().baskets == 40 + 4 + 8 + 3
}

test "a longer branch takes time from every family" {
  near = Oasis(:cliff).with_each(:sow(:barley), "G4").forecast()
  far = Oasis(:cliff).with_each(:dig, "G4 H4 H3 I3").with_each(:sow(:barley), "I2").forecast()
  expect far.filling_minutes() == near.filling_minutes() + 60
  expect far.shares[0].minutes < near.shares[0].minutes
  expect far.shares[1].minutes < near.shares[1].minutes
}

test "a plot draws by the shortest route, even when a longer one has to fill anyway" {
  // The roses at C5 leave D5, which the melons still need, for the new channel beside the spring.
  today = Oasis(:cliff).with_each(:dig, "C4").forecast()
  expect today.garden_at(at("C5"))?.turn?.job.channel.cell == at("C4")
  expect today.filling_minutes() == 7 * 15
}

test "work has to be paid for, down to the last basket" {
  spent = Oasis(:cliff).with_each(:sow(:melons), "E3").with_each(:sow(:roses), "G4")
  expect spent.baskets == 0
  expect spent.after(:dig, at("D7")) fails Refusal.too_poor(3)
}

test "the last plot stays, so that the water has somewhere to go" {
  expect Oasis(:cliff).with_each(:clear, "F3 C5 C6") fails Refusal.last_plot
}

test "the newest plots wait first, and building doesn't cost them tomorrow's turn" {
  expect dry(overgrown()) == "E7 D8"
  next = overgrown().tomorrow().with_each(:sow(:melons), "G5")
  expect names(next.owed()) == "E7 D8" and dry(next) == "E6 C7 G5"
}

// Fourteen plots of melons, of which only C5 has palms.
fn melon_field() -> Oasis {
  Oasis { ..Oasis(:cliff), baskets: 10_000 }
    .with_each(:clear, "F3")
    .with_each(:dig, "D7 C7 B7 B8 A7 E7 F7 G7 H7 E5 E3")
    .with_each(:raise_house, "A11 B4 G10 J8 H4")
    .with_each(:sow(:melons), "C5 F3 C4 G4 F5 D2 E6 A8 B9 A6 G6 I7 G8")
}

test "a plot that's never dry lives on time that no other plot could use" {
  var oasis = melon_field(), dry_days = List.filled(14, 0)
  for _ in 0..60 {
    for i, garden in oasis.forecast().gardens { dry_days[i] += Int(garden.turn is none) }

    // By the fourth day every other plot has been dry, and has gone ahead of C5 in the line.
    rota = oasis.rota
    rest = rota.served.filter(it => it.plot != at("C5"))
    expect oasis.day < 4 or rota.waiting.all(it => minutes_needed(rota.network, rest + [it]) > 1440)
    oasis = oasis.tomorrow()
  }

  expect dry_days == [27, 0, 27, 27, 27, 28, 28, 28, 28, 28, 28, 28, 28, 28]
}

test "palms can end a shortage" {
  expect dry(overgrown().with_each(:plant_palm, "E5 E5 E6 E6 E7 E7 F5")) == ""
}

test "a plot is refused if it would leave another dry for two days" {
  sprawl =
    overgrown().with_each(:dig, "H4 H5 H6 H7 H8 H9 H10 H11").with_each(:raise_house, "J7 J10 F10")
  full = sprawl.with_each(:sow(:melons), "I7 I8 I9 I10 I11")
  expect full.with_each(:sow(:melons), "G11") fails Refusal.too_little_water
}

test "the keeper tries one order, and may refuse work that another would allow" {
  expect crowded_oasis().after(:sow(:melons), at("H6")) fails Refusal.too_little_water
  layout = crowded_oasis().layout.after(:sow(:melons), at("H6"))
  today = "F3 C6 G4 G8 F6 G6 H7 H6".words().list().map(name => at(name))
  expect minutes_needed(layout.network, requests(layout).filter(it => today.has(it.plot))) == 1355
  expect minutes_needed(layout.network, requests(layout).filter(it => not today.has(it.plot)))
    == 1414
}

test "a plot that's set elsewhere is none the worse when its shortest route is cleared" {
  free = Oasis(:cliff).with_each(:dig, "C4").layout
  expect names(worse_off(free, free.after(:clear, at("C4")))) == "C5"
  set = free.after(:draw_from(at("D5")), at("C5"))
  expect worse_off(set, set.after(:clear, at("C4"))).is_empty()
}

test "a goal is rewarded at the next dawn, and just once" {
  five_plots = Oasis(:cliff).with_each(:sow(:barley), "E3 G4")
  expect five_plots.tomorrow().goals_met == 0
  next = five_plots.with_each(:sow(:barley), "D7").tomorrow()
  expect next.goals_met == 1 and next.baskets == 10 + 27 + 20
  expect next.tomorrow().goals_met == 1 and next.tomorrow().baskets == 57 + 27
}

test "every goal can be met on every land" {
  oasis = great_oasis(Land.all[each(0..Land.all.size)])
  expect oasis.tomorrow().tomorrow().goal() is none
}

test "a dry plot counts against its family, and toward no goal" {
  // G7 is silt, and has to wait along with both of the fourth family's plots.
  today = overgrown().with_each(:dig, "G5 G6").with_each(:sow(:melons), "G7").forecast()
  expect today.shares.map(share => share.dry_plots) == [0, 0, 1, 2]
  expect [Measure.plots, :families, :silt].map(measure => measure.of(today)) == [9, 3, 0]
  expect Measure.harvest.of(today) == 3 + 2 + 7 * 7
}

test "a goal with two targets needs both" {
  today = overgrown().forecast()
  expect goals[2].targets == [(Measure.families, 3), (Measure.plots, 10)]
  expect Measure.families.of(today) == 3 and Measure.plots.of(today) == 9
  expect not goals[2].is_met_by(today)
}

test "a palm counts toward the grove even on a day when its plot is dry" {
  oasis = overgrown().with_each(:plant_palm, "D8")
  expect dry(oasis) == "E7 D8" and Measure.palms.of(oasis.forecast()) == 4
}
