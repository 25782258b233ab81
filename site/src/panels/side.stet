// The panel beside the map.
import icons { Icon }
import ../day
import ../game
import ../words
import ./board { Board }
import ./ledger { Ledger }
import ./menu { Menu }

pub view Side() {
  <aside aria-label="The day's round">
    <Board minute={day.minute}/>
    <p class="now">
      <b id="clock">{words.clock(day.whole_minute)}</b>
      <span id="doing">{words.doing(game.forecast, day.turn)}</span>
    </p>
    <Controls/>
    <Ledger/>
    <Menu/>
  </aside>
}

view Controls() {
  <div class="controls">
    <button class="primary" on.click={day.open_or_pause()}>
      match day.phase {
        :dawn => { <Icon name={icons.droplets}/> "Open the spring" }
        :flowing => { <Icon name={icons.pause}/> "Pause" }
        :paused => { <Icon name={icons.play}/> "Go on" }
      }
    </button>
    <button on.click={day.finish()}>"Skip to dawn"</button>
  </div>
}
