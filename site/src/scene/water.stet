// The spring and the channels, on the plan.
import ../day
import ../rules/network { Network }
import ../rules/round { Job, Turn }
import ../point { Point, line, polygon }
import ../rules/cell { Cell }
import ../rules/layout { Layout }
import ../rules/rota { Rota }
import ./projection { lying_at, middle }

pub view Channels(rota: Rota) {
  network = rota.network
  channels =
    network.channels.map(channel => stretch(network.source_of(channel), channel.cell, 1.0)).join("")
  gates = (rota.served + rota.waiting)
    .map(request => stretch(request.gate.cell, request.plot, to_bed))
    .join("")

  <path class="bank gate" d={gates}/>
  <path class="bank" d={channels}/>
  <path class="floor gate" d={gates}/>
  <path class="floor" d={channels}/>
}

// A bed's edge is this far along the way from its gate to its middle.
const to_bed = 0.6

fn stretch(from: Cell, to: Cell, fraction: F64) -> Text {
  line([middle(from), middle(from).toward(middle(to), fraction)])
}

// An arrow in each channel points downstream, and a board stands in the gate of each set plot.
pub view Sluices(layout: Layout) {
  network = layout.network

  <path
    class="arrows"
    d={network.channels.map(channel => arrow(network.source_of(channel), channel.cell)).join("")}
  />
  for plot in layout.plots {
    if plot.set_to is some(chosen) {
      <g class="set-gate">
        <path class="frame" d={board(chosen, plot.cell)}/>
        <path class="board" d={board(chosen, plot.cell)}/>
      </g>
    }
  }
}

fn arrow(from: Cell, to: Cell) -> Text {
  polygon([beside(from, to, 0.6, -0.12), beside(from, to, 0.98, 0.0), beside(from, to, 0.6, 0.12)])
}

fn board(from: Cell, to: Cell) -> Text {
  line([beside(from, to, 0.42, -0.18), beside(from, to, 0.42, 0.18)])
}

// A point that's part of the way from one cell to the next, and off to one side. Both are in cells.
fn beside(from: Cell, to: Cell, along: F64, aside: F64) -> Point {
  across = Point(middle(from).y - middle(to).y, middle(to).x - middle(from).x)
  middle(from).toward(middle(to), along).plus(across.times(aside))
}

// Lights the way from the spring to a channel or a plot.
pub view Route(layout: Layout, cell: Cell) {
  plot = layout.plot_at(cell)
  found = if plot is some(it) { layout.gate_of(it) } else { layout.network.channel_at(cell) }
  channel = found else return
  way = [middle(layout.network.spring)] + channel.route.map(middle)
  gate: Text = if plot is none { "" } else { stretch(channel.cell, cell, to_bed) }

  <path id="route" d={line(way) + gate}/>
}

pub view Spring(cell: Cell) {
  <g transform={lying_at(cell)}>
    <circle class="stones" r="54"/>
    <circle r="49" fill="#35b3cc"/>
    <circle r="32" fill="#1c93b5"/>
    <circle class="ring" r="20"/>
    <circle class="ring" r="38"/>
  </g>
}

// A dotted line shows where today's water will go, and the channels that it has left stay damp.
pub view Course(network: Network, turns: [Turn]) {
  <path class="planned" d={turns.map(turn => run(network, turn.job)).join("")}/>

  done = turns.filter(turn => turn.job.plot is none and turn.end() <= day.done_until)

  <path class="damp" d={done.map(turn => run(network, turn.job)).join("")}/>
}

// The water that's running now, from the spring to wherever the keeper has sent it.
pub view Stream(network: Network, turn: Turn) {
  course = wetted(network, turn, day.minute)

  if turn.job.plot is not none { <path class="stream gate" d={run(network, turn.job)}/> }
  <path class="stream" id="stream" d={course}/>
  <path class="glints" d={course} stroke-dashoffset={-day.minute}/>
}

fn wetted(network: Network, turn: Turn, minute: F64) -> Text {
  channel = turn.job.channel
  var points = [middle(network.spring)] + channel.route.map(middle)
  if turn.job.plot is none {
    progress = (minute - F64(turn.start)) / F64(turn.job.minutes)
    points[points.size - 1] =
      middle(network.source_of(channel)).toward(middle(channel.cell), progress)
  }

  line(points)
}

// The last stretch of a job's water, which is either a channel or a gate.
fn run(network: Network, job: Job) -> Text {
  if job.plot is some(plot) { return stretch(job.channel.cell, plot, to_bed) }
  stretch(network.source_of(job.channel), job.channel.cell, 1.0)
}
