// The page's dialogs, and the buttons that open them.
import icons { Icon }
import widgets/dialog
import ../day
import ../game
import ./founding { Founding }
import ./help { Help }

type Opened = nothing | help | founding

pub view Menu() {
  var opened = Opened.nothing

  <footer class="menu">
    <button class="ghost small" on.click={@opened = :help}>
      <Icon name={icons.book_open}/>"How to play"
    </button>
    <button class="ghost small" on.click={@opened = :founding}>
      <Icon name={icons.map}/>"New oasis"
    </button>
  </footer>
  match @opened {
    :help => <Help on.close={@opened = :nothing}/>
    :founding => <Founding on.close={@opened = :nothing}/>
    :nothing => if day.is_feast { <Feast on.move_on={@opened = :founding}/> }
  }
}

view Feast(on.move_on) {
  layout = game.oasis.layout
  palms = layout.plots.sum(plot => plot.palms)

  <dialog.Dialog aria-label="A great oasis" on.close={day.end_feast()}>
    <div class="stack">
      <h2>"A great oasis"</h2>
      <p id="feast">
        "In {game.oasis.day - 1} days, a camp has become {layout.plots.size} gardens under {palms} palms, and home to {layout.houses.size} families. The spring is no bigger than it was."
      </p>
      <div class="row">
        <button class="primary" on.click={day.end_feast()}>"Keep tending it"</button>
        <button
          on.click={
            on.move_on()
            day.end_feast()
          }
        >
          "Try another land"
        </button>
      </div>
    </div>
  </dialog.Dialog>
}
