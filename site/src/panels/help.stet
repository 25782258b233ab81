import widgets/dialog
import widgets/shortcuts
import ../keys
import ../rules/oasis { sluice_price }
import ../rules/rota { fill_minutes }
import ../tools { Tool }
import ../words

pub view Help(on.close) {
  <dialog.Dialog aria-label="How to play" class="wide-dialog" on.close={on.close()}>
    <div class="stack">
      <h2 tabindex="-1" autofocus>"How to play"</h2>
      <p>
        "One spring serves the whole oasis. Build at dawn, and then open the spring. Each plot that gets its turn brings in baskets, which pay for tomorrow's work."
      </p>
      <h3>"The keeper's rules"</h3>
      <ol>
        <li>
          <b>"The round takes exactly one day."</b>
          " Every channel starts dry, and takes {fill_minutes} minutes to fill. The rest is shared among the plots by their thirst. One that gets half as much again as it needs is lush, and gives an extra basket."
        </li>
        <li>
          <b>"One branch is finished before another is opened."</b>
          " So no channel is filled twice, and one that leads to no turn stays shut."
        </li>
        <li>
          <b>"A plot that was dry yesterday has first claim today."</b>
          " An empty drop marks a plot that must wait, and a full one marks a plot that's owed. The keeper refuses any work that would put that promise out of reach."
        </li>
      </ol>
      <p>
        "The plots stand in a line for water, with those that were dry at its head. The keeper goes down the line once, and may refuse work that a different order would have allowed."
      </p>
      <p>
        "When water is short, each plot that must wait has a button under the shares, such as “Water G7 today”. Press it at dawn, for free, to move that plot to the head of the line, and whoever no longer fits waits instead. Yesterday's dry plots still come first, and the keeper refuses a press that would leave any plot dry for two days running. Such a button is struck through."
      </p>
      <h3>"Reading the board"</h3>
      <p>
        "The sun's shadow crosses the outer band, and then the moon's crosses the inner one. Each color is a family, and the hatching is time lost to filling."
      </p>
      <h3>"What you can build"</h3>
      <ul>
        for tool in Tool.all {
          if tool.purpose is :build(_) { <li>{words.advice(tool)}</li> }
        }
      </ul>
      <h3>"Sluices"</h3>
      <p>
        "{words.advice(:sluice)} Each change costs {sluice_price} baskets. To think again, pick the first square once more, or press Escape."
      </p>
      <ul>
        <li>
          "A channel may draw from the spring or a channel beside it, but not from its own branch. The whole branch moves with it, and the keeper takes it first at its new fork. So a short cut saves filling, and the long way stays shut."
        </li>
        <li>
          "A plot takes the shortest route, unless you set it to a channel. It then stays set, and that channel can't be cleared. Pick the same channel for it again to give the choice back to the keeper."
        </li>
        <li>
          "Arrows show which way each channel runs, and an orange board marks a set plot's gate. Point at a channel or a plot with Look or Sluice to light its route."
        </li>
      </ul>
      <h3>"Keys"</h3>
      <p>"Tab to the map, move with the arrow keys, and press Enter to build or to pick."</p>
      <shortcuts.Sheet commands={keys.commands}/>
      <button class="primary" on.click={on.close()}>"Back to the oasis"</button>
    </div>
  </dialog.Dialog>
}
