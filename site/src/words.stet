// The sentences that the page makes from the state of the game.
import ./rules/cell { Cell }
import ./rules/forecast { Forecast, Garden }
import ./rules/layout { Layout, Obstacle, Work, longest_walk, plots_per_family }
import ./rules/oasis { Oasis }
import ./rules/plot { Crop, Plot, deep_shade, shade_per_neighbor, shade_per_palm }
import ./rules/refusals { Refusal }
import ./rules/round { Turn }
import ./rules/rota { fill_minutes }
import ./tools { Tool }

const dawn_hour = 6

pub fn hour(minute: Int) -> Int { (dawn_hour + minute / 60) % 24 }

// The time of day, some minutes after dawn.
pub fn clock(minute: Int) -> Text { "{hour(minute).zero_pad(2)}:{(minute % 60).zero_pad(2)}" }

pub fn span(minutes: Int) -> Text {
  if minutes < 60 { return "{minutes} min" }
  if minutes % 60 == 0 { "{minutes / 60} h" } else { "{minutes / 60} h {minutes % 60} min" }
}

expect clock(0) == "06:00" and clock(1085) == "00:05" and clock(1440) == "06:00"
expect span(59) == "59 min" and span(60) == "1 h" and span(125) == "2 h 5 min"

pub fn advice(tool: Tool) -> Text {
  match tool {
    :look => "Point at anything to see how it's doing."
    :channel => "A channel carries the water one step farther. Each one that's used takes {fill_minutes} minutes of the day to fill."
    :barley => crop_advice(:barley)
    :roses => crop_advice(:roses)
    :melons => crop_advice(:melons)
    :palm => "A palm cuts its plot's thirst by {shade_per_palm}%, and a plot has room for two. A plot with palms cuts each neighbor's by {shade_per_neighbor}% too."
    :house => "A house brings a family, who will tend {plots_per_family} plots within {longest_walk} steps of their door."
    :clear => "Clear a plot and its palms, a house with no plots, or the end of a channel. Nothing is paid back."
    :sluice => "A sluice changes where water comes from. Pick a channel or a plot, and then the square beside it that it should draw from."
  }
}

fn crop_advice(crop: Crop) -> Text {
  in_shade = if crop.baskets_in_deep_shade > crop.baskets {
    ", or {crop.baskets_in_deep_shade} in {deep_shade}% shade"
  } else {
    ""
  }

  "{crop.title}: {crop.baskets} baskets a day{in_shade}, for {span(crop.thirst)} of water in full sun. Sow beside a channel."
}

// A whole description would push the end of this out of sight on a phone.
pub fn second_pick(layout: Layout, first: Cell, choices: [Cell]) -> Text {
  if choices.is_empty() {
    return "No sluice can be set at {first.name()} now. {supply(layout, first)}"
  }

  "Now pick what {first.name()} should draw from. {supply(layout, first)}"
}

pub fn doing(forecast: Forecast, now: Turn?) -> Text {
  turn = now else {
    plots = forecast.watered().size.with_noun("plot", "plots")
    return "Today's round will water {plots} and bring in {forecast.harvest()} baskets."
  }

  work = if forecast.garden_for(turn) is some(it) {
    "Watering the {owner_and_crop(it.plot)}"
  } else {
    "Filling the dry channel"
  }

  "{work} at {turn.job.cell().name()}, until {clock(turn.end())}."
}

pub const round_has_begun = "The round has begun. Work starts again at dawn."
pub const nothing_to_pick = "Pick a channel or a plot."
pub const changed_elsewhere = "That wasn't done, since the oasis has changed in another tab."
pub const not_being_saved = "This game isn't being saved."
pub const new_camp = "Your saved oasis couldn't be read, so this is a new camp."

pub const oasis_kept =
  "Your saved oasis couldn't be read, so this tab kept the one that it had open."

const no_room = "can't find room for every plot in today's and tomorrow's rounds"

pub fn refusal(reason: Refusal) -> Text {
  match reason {
    :blocked(cause) => obstacle(cause)
    :too_poor(price) => "That costs {price} baskets. Open the spring to bring in a harvest."
    :last_plot => "The spring needs at least one plot to run to."
    :too_little_water => "The keeper {no_room}. Save water elsewhere first."
    :owed_first(plot) => "The plots that were dry yesterday have first claim, and leave no room for {plot.name()} today."
    :takes_shade(plots) =>
      "Clearing this takes shade from {listed(plots)}. The keeper then {no_room}."
    :changes_route(plots) =>
      "Clearing this changes the route to {listed(plots)}. The keeper then {no_room}."
  }
}

fn listed(cells: [Cell]) -> Text {
  var names = cells.map(cell => cell.name())
  last = names.pop() else panic("there's no plot to name")
  if names.is_empty() { last } else { "{names.join(", ")} and {last}" }
}

expect listed([Cell(3, 6), Cell(4, 7), Cell(4, 9)]) == "D7, E8 and E10"

fn obstacle(cause: Obstacle) -> Text {
  match cause {
    :rock => "That's solid rock."
    :occupied => "Something is there already."
    :no_water_beside => "A channel has to start beside the spring or another channel."
    :no_channel_beside => "A plot needs a channel beside it."
    :no_family_near => "No family within {longest_walk} steps has hands free. Build a house nearby."
    :not_a_plot => "Palms are planted in plots."
    :enough_palms => "That plot has two palms already."
    :enough_houses => "All eight families have a house."
    :nothing_to_clear => "There's nothing to clear there."
    :feeds_channels => "Clear a branch from its far end."
    :feeds_plots => "A plot still depends on that channel."
    :tends_plots => "That family still has plots to tend."
    :has_no_sluice => nothing_to_pick
    :not_a_source => "It can't draw from there."
    :same_source => "It draws from there already."
    :circle => "The water would run in a circle."
  }
}

pub fn place(layout: Layout, forecast: Forecast, cell: Cell) -> Text {
  if forecast.garden_at(cell) is some(found) { return "{garden(found)} {supply(layout, cell)}" }
  if layout.house_at(cell) is some(house) {
    return "The {house.family.title} house. They tend {layout.plots_of(house.family)} of a possible {plots_per_family} plots."
  }

  if layout.network.has(cell) { return "{channel(forecast, cell)} {supply(layout, cell)}" }

  match layout.land.ground(cell) {
    :sand => "Sand."
    :silt => "Silt, where a crop gives twice as much."
    :rock => "Rock."
    :spring => "The spring."
  }
}

fn channel(forecast: Forecast, cell: Cell) -> Text {
  turn = forecast.fillings().first_where(it => it.job.channel.cell == cell)
    else return "A channel that stays shut today, and so costs no time."

  "A channel, which fills from {clock(turn.start)} to {clock(turn.end())}."
}

// Where the channel or the plot on a cell gets its water.
fn supply(layout: Layout, cell: Cell) -> Text {
  if layout.network.channel_at(cell) is some(found) {
    return "Draws from {source_name(layout, layout.network.source_of(found))}."
  }

  plot = layout.plot_at(cell) else panic("there's no channel or plot here")
  gate = layout.gate_of(plot)?.cell.name() else panic("a plot has no channel to draw from")
  if plot.set_to is none { "Draws from {gate}." } else { "Set to draw from {gate}." }
}

fn source_name(layout: Layout, source: Cell) -> Text {
  if source == layout.network.spring { "the spring" } else { source.name() }
}

pub fn owner_and_crop(plot: Plot) -> Text { "{plot.family.title} {plot.crop.name}" }

fn garden(it: Garden) -> Text {
  soil = if it.is_on_silt { " on silt" } else { "" }
  need = "{owner_and_crop(it.plot)}{soil}, in {it.shade}% shade. Needs {span(it.thirst)}"
  turn = it.turn else return "{need}. Dry today, and promised water tomorrow."
  promise = if it.is_owed { ", as promised yesterday" } else { "" }
  lush = if it.watering() == :lush { ", with one for being lush" } else { "" }
  "{need}, and gets {span(it.minutes())} at {clock(turn.start)}{promise}. Gives {it.baskets()} baskets{lush}."
}

pub fn offer(oasis: Oasis, work: Work, cell: Cell) -> Text {
  deed: Text = match work {
    :dig => "Dig a channel here"
    :sow(crop) if oasis.layout.plot_at(cell) is some(plot) =>
      "Sow {crop.name} in place of the {plot.crop.name}"
    :sow(crop) => "Sow {crop.name} here"
    :plant_palm => "Plant a palm here"
    :raise_house => "Build a house here"
    :clear => return "Clear this square."
    :draw_from(source) => match oasis.layout.plot_at(cell) {
      none => "Make {cell.name()} draw from {source_name(oasis.layout, source)}"
      some(plot) if plot.set_to == source => "Let the keeper choose the channel for {cell.name()}"
      else => "Set {cell.name()} to draw from {source.name()}"
    }
  }

  "{deed}, for {oasis.price(work)} baskets."
}

pub fn water_today(plot: Cell) -> Text { "Water {plot.name()} today" }

pub fn watering_offer(plot: Cell, displaced: [Cell]) -> Text {
  "{water_today(plot)}. {listed(displaced)} would wait instead."
}

// What some work would change about today.
pub fn effects(before: Forecast, after: Forecast) -> Text {
  changes = [
    ("Harvest", "{before.harvest()}", "{after.harvest()}"),
    ("Filling", span(before.filling_minutes()), span(after.filling_minutes())),
    ("To spare", span(before.spare_minutes()), span(after.spare_minutes())),
    ("Dry plots", "{before.dry_plots()}", "{after.dry_plots()}"),
  ].filter(((_, from, to)) => from != to)

  if changes.is_empty() { return "Today's totals stay as they are." }
  changes.map(((what, from, to)) => "{what}: {from} → {to}.").join(" ")
}
