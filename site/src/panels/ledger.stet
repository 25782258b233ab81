// The board in words: each family's share, and the round turn by turn.
import fields
import extra/data_table
import widgets/tabs
import ../game
import ../pointing
import ../rules/cell { Cell }
import ../rules/forecast { Share }
import ../rules/round { Turn }
import ../water_buttons
import ../words

table Leaf | title: Str {
  shares   | "Shares"
  round    | "The round"
}

pub view Ledger() {
  var leaf = Leaf.shares

  <div>
    <tabs.Tabs
      id="ledger"
      aria-label="Today's water"
      items={Leaf.all}
      selected={@leaf}
      on.select={
        @leaf = value
        pointing.leave_buttons()
      }
    >
      view label(it) { {it.title} }
    </tabs.Tabs>
    <tabs.Panel id="ledger" class="leaf">
      match @leaf {
        :shares => <Shares/>
        :round => <Turns/>
      }
    </tabs.Panel>
  </div>
}

view Shares() {
  filling = game.forecast.filling_minutes()
  dry_plots = game.forecast.dry_plots()

  <ul>
    for share in game.forecast.shares { <FamilyShare share={share}/> }
    <li id="filling">
      <span class="swatch hatched"></span>
      <span>
        "Filling " <small>{game.forecast.fillings().size.with_noun("channel", "channels")}</small>
      </span>
      <b>{words.span(filling)}</b>
    </li>
    <li id="total">
      <span>"One day " <small>"{words.span(game.forecast.spare_minutes())} to spare"</small></span>
      <b>{words.span(game.forecast.watering_minutes() + filling)}</b>
    </li>
  </ul>
  if dry_plots > 0 {
    <p id="shortage">
      "Water is short. {dry_plots.with_noun("plot", "plots")} must wait, with first claim on tomorrow's."
    </p>
    // A button goes when it's pressed, and its tabindex lets the group keep the focus.
    <div id="dry-plots" role="group" aria-labelledby="shortage" tabindex="-1">
      for plot in water_buttons.plots key plot { <WaterButton plot={plot}/> }
    </div>
  }
}

view WaterButton(plot: Cell) {
  // A button that's `disabled` can't be focused or pressed, and so couldn't give its reason.
  <button
    disabled={not water_buttons.is_on(plot)}
    aria-disabled={if water_buttons.is_marked(plot) { true } else { none }}
    on.pointermove={pointing.at_button(plot)}
    on.pointerleave={pointing.leave_button(plot)}
    on.focus={pointing.at_button(plot)}
    on.blur={pointing.leave_button(plot)}
    on.click={water_buttons.press(plot)}
  >
    {words.water_today(plot)}
  </button>
}

view FamilyShare(share: Share) {
  <li class="share family-{share.family.name}">
    <span class="swatch"></span>
    <span>
      "{share.family.title} "
      <small>{share.plots.with_noun("plot", "plots")}</small>
      if share.dry_plots > 0 { <small class="dry">", {share.dry_plots} dry"</small> }
    </span>
    <b>{words.span(share.minutes)}</b>
  </li>
}

data Entry { time: Text, work: Text, minutes: Int }
Entry is fields.Fields

fn entry(turn: Turn) -> Entry {
  place = turn.job.cell().name()
  work = match game.forecast.garden_for(turn) {
    none => "Fill {place}"
    some(garden) =>
      "{words.owner_and_crop(garden.plot)}, {place}{if garden.is_owed { " (owed)" } else { "" }}"
  }

  Entry { time: words.clock(turn.start), work, minutes: turn.job.minutes }
}

view Turns() {
  live columns = [
    data_table.column("time", "From", sortable: false, width: 64),
    data_table.column("work", "Turn", sortable: false, width: 200),
    data_table.column("minutes", "Min", sortable: false, width: 64, numeric: true),
  ]
  live entries = game.forecast.round.turns.map(turn => entry(turn))
  live table = data_table.table(@entries, it => it.time, @columns, is_paged: false)

  <data_table.Table table={@table} label="Today's turns" cards={false} class="turns"/>
}
