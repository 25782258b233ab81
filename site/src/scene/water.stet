// The spring and the channels, on the plan.
import ../point { line }
import ../rules/cell { Cell }
import ../rules/rota { Rota }
import ./projection { lying_at, middle }

pub view Channels(rota: Rota) {
  network = rota.network
  channels =
    network.channels.map(channel => stretch(network.source_of(channel), channel.cell, 1.0)).join("")
  gates = (rota.served + rota.waiting)
    .map(request => stretch(request.gate.cell, request.plot, to_bed))
    .join("")

  <path class="bank gate" d={gates}/>
  <path class="bank" d={channels}/>
  <path class="floor gate" d={gates}/>
  <path class="floor" id="channels" d={channels}/>
}

// A bed's edge is this far along the way from its gate to its middle.
const to_bed = 0.6

fn stretch(from: Cell, to: Cell, fraction: F64) -> Text {
  line([middle(from), middle(from).toward(middle(to), fraction)])
}

pub view Spring(cell: Cell) {
  <g transform={lying_at(cell)}>
    <circle class="stones" r="54"/>
    <circle r="49" fill="#35b3cc"/>
    <circle r="32" fill="#1c93b5"/>
    <circle class="ring" r="20"/>
    <circle class="ring" r="38"/>
  </g>
}
