// Choosing the land for a new game.
import widgets/dialog
import ../game
import ../rules/cell { all_cells }
import ../rules/land { Land }
import ../scene/ground { Cliffs, Soil }
import ../scene/projection { standing_at, tilt }
import ../scene/rock { Rock }
import ../scene/water { Spring }

pub view Founding(on.close) {
  var chosen = game.oasis.layout.land

  fn begin() {
    game.found(@chosen)
    on.close()
  }

  <dialog.Dialog aria-label="Found a new oasis" class="wide-dialog" on.close={on.close()}>
    <form on.submit={begin()}>
      <h2>"Found a new oasis"</h2>
      for land in Land.all {
        <label>
          <input
            type="radio"
            name="land"
            aria-label={land.title}
            checked={@chosen == land}
            on.change={@chosen = land}
          />
          <Miniature land={land}/>
          <span><b>{land.title}</b><small>{land.blurb}</small></span>
        </label>
      }
      <p>"The oasis that you have now will be lost."</p>
      <footer>
        <button type="button" on.click={on.close()}>"Stay here"</button>
        <button class="primary">"Begin"</button>
      </footer>
    </form>
  </dialog.Dialog>
}

view Miniature(land: Land) {
  <svg viewBox="-550 -90 1100 780" aria-hidden="true">
    <Cliffs/>
    <g transform={tilt}><Soil land={land}/><Spring cell={land.spring()}/></g>
    for cell in all_cells.filter(it => land.ground(it) == :rock) key cell {
      <g transform={standing_at(cell)}><Rock cell={cell}/></g>
    }
  </svg>
}
