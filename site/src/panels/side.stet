// The panel beside the map.
import ./board { Board }
import ./ledger { Ledger }

pub view Side() {
  <aside aria-label="The day's round">
    <Board minute={0.0}/>
    <Ledger/>
  </aside>
}
