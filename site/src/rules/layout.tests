import ./helpers { at }

fn Layout.with_each(self, work: Work, cells: Str) -> Layout {
  var next = self
  for name in cells.words() { next = next.after(work, at(name)) }
  next
}

// A canal runs from the spring at C3, with a house on each side and three plots along it.
fn farm() -> Layout {
  Layout(:cliff)
    .with_each(:dig, "D3 E3 F3 G3 H3")
    .with_each(:raise_house, "E5 F1")
    .with_each(:sow(:barley), "D4 E4 F4")
}

test "palms shade their own plot, and those beside it a little" {
  layout = farm().with_each(:plant_palm, "D4 D4 F4")
  expect layout.plots.map(plot => layout.shade(plot)) == [40, 10, 20]
  expect layout.plots.map(plot => layout.thirst(plot)) == [36, 54, 48]
}

test "a plot across a corner gives no shade, and a cleared plot takes its shade away" {
  layout =
    farm().with_each(:dig, "C4 C5").with_each(:sow(:melons), "D5").with_each(:plant_palm, "D5 D5")
  expect layout.plots.map(plot => layout.thirst(plot)) == [57, 60, 60, 96]
  cleared = layout.with_each(:clear, "D5")
  expect cleared.plots.map(plot => cleared.thirst(plot)) == [60, 60, 60]
}

test "a plot goes to the nearest family that has hands free" {
  layout = farm().with_each(:sow(:roses), "E2 G4")
  expect layout.plot_at(at("E2"))?.family == :bakkar
  expect layout.plot_at(at("G4"))?.family == :amrani
  expect layout.after(:sow(:roses), at("H4")) fails Obstacle.no_family_near
  expect layout.with_each(:dig, "C4").after(:sow(:roses), at("C5")) fails Obstacle.no_family_near
}

test "a new crop keeps the plot's palms" {
  layout = farm().with_each(:plant_palm, "D4").with_each(:sow(:melons), "D4")
  expect layout.plot_at(at("D4"))
    == Plot { cell: at("D4"), crop: :melons, family: :amrani, palms: 1 }
}

test "work is refused where it can't be done" {
  layout = farm().with_each(:plant_palm, "D4 D4")
  expect layout.after(:dig, at("B3")) fails Obstacle.rock
  expect layout.after(:raise_house, Cell(12, 0)) fails Obstacle.rock
  expect layout.after(:raise_house, at(each("C3", "D3", "D4", "E5"))) fails Obstacle.occupied
  expect layout.after(:sow(:barley), at("D4")) fails Obstacle.occupied
  expect layout.after(:dig, at("H6")) fails Obstacle.no_water_beside
  expect layout.after(:sow(:barley), at("C4")) fails Obstacle.no_channel_beside
  expect layout.after(:sow(:barley), at("H4")) fails Obstacle.no_family_near
  expect layout.after(:plant_palm, at("H4")) fails Obstacle.not_a_plot
  expect layout.after(:plant_palm, at("D4")) fails Obstacle.enough_palms
  expect layout.with_each(:raise_house, "A6 B6 C6 D6 E6 F6 G6") fails Obstacle.enough_houses
}

test "nothing is cleared while something depends on it" {
  layout = farm().with_each(:clear, "H3 G3 F1")
  expect layout.after(:clear, at("E3")) fails Obstacle.feeds_channels
  expect layout.after(:clear, at("F3")) fails Obstacle.feeds_plots
  expect layout.after(:clear, at("E5")) fails Obstacle.tends_plots
  expect layout.after(:clear, at("F1")) fails Obstacle.nothing_to_clear
  expect layout.with_each(:clear, "F4 F3").network.channels.size == 2
}
