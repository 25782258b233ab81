// The spring and the channels, on the plan.
import ../day
import ../rules/network { Network }
import ../rules/round { Job, Turn }
import ../point { line }
import ../rules/cell { Cell }
import ../rules/rota { Rota }
import ./projection { lying_at, middle }

pub view Channels(rota: Rota) {
  network = rota.network
  channels =
    network.channels.map(channel => stretch(network.source_of(channel), channel.cell, 1.0)).join("")
  gates = (rota.served + rota.waiting)
    .map(request => stretch(request.gate.cell, request.plot, to_bed))
    .join("")

  <path class="bank gate" d={gates}/>
  <path class="bank" d={channels}/>
  <path class="floor gate" d={gates}/>
  <path class="floor" d={channels}/>
}

// A bed's edge is this far along the way from its gate to its middle.
const to_bed = 0.6

fn stretch(from: Cell, to: Cell, fraction: F64) -> Text {
  line([middle(from), middle(from).toward(middle(to), fraction)])
}

pub view Spring(cell: Cell) {
  <g transform={lying_at(cell)}>
    <circle class="stones" r="54"/>
    <circle r="49" fill="#35b3cc"/>
    <circle r="32" fill="#1c93b5"/>
    <circle class="ring" r="20"/>
    <circle class="ring" r="38"/>
  </g>
}

// A dotted line shows where today's water will go, and the channels that it has left stay damp.
pub view Course(network: Network, turns: [Turn]) {
  <path class="planned" d={turns.map(turn => run(network, turn.job)).join("")}/>

  done = turns.filter(turn => turn.job.plot is none and turn.end() <= day.done_until)

  <path class="damp" d={done.map(turn => run(network, turn.job)).join("")}/>
}

// The water that's running now, from the spring to wherever the keeper has sent it.
pub view Stream(network: Network, turn: Turn) {
  course = wetted(network, turn, day.minute)

  if turn.job.plot is not none { <path class="stream gate" d={run(network, turn.job)}/> }
  <path class="stream" id="stream" d={course}/>
  <path class="glints" d={course} stroke-dashoffset={-day.minute}/>
}

fn wetted(network: Network, turn: Turn, minute: F64) -> Text {
  channel = turn.job.channel
  var points = [middle(network.spring)] + channel.route.map(middle)
  if turn.job.plot is none {
    progress = (minute - F64(turn.start)) / F64(turn.job.minutes)
    points[points.size - 1] =
      middle(network.source_of(channel)).toward(middle(channel.cell), progress)
  }

  line(points)
}

// The last stretch of a job's water, which is either a channel or a gate.
fn run(network: Network, job: Job) -> Text {
  if job.plot is some(plot) { return stretch(job.channel.cell, plot, to_bed) }
  stretch(network.source_of(job.channel), job.channel.cell, 1.0)
}
