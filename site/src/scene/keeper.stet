// The keeper, and the signs that are put over the plots.
import ../day
import ../game
import ../rules/forecast { Garden }
import ./projection { middle, standing_at, tilted }

// The keeper waits by the spring at dawn, and then follows the water.
pub view Keeper() {
  live place = tilted(middle(day.turn?.job.channel.cell else game.oasis.layout.network.spring))

  <g class="keeper" style.translate="{@place.x - 18.0}px {@place.y + 22.0}px">
    <ellipse rx="9" ry="3.5" fill="#0003"/>
    <path d="M10 0V-33" stroke="#5c3a1e" stroke-width="1.8" stroke-linecap="round"/>
    <path
      d="M-7 0Q-7-19-3-22H3L10-18 9-14 5-15 7 0Q0 3-7 0Z"
      fill="#fffdf6"
      stroke="#7a6248"
      stroke-width="0.7"
    />
    <circle cy="-25" r="4" fill="#9a6238"/>
    <path d="M-5-25Q-6-33 0-33T5-27L-3-26-4-17-7-18Z" fill="#24408e"/>
  </g>
}

// A harvest shows as its turn begins, since the last turn only ends when the signs are cleared.
pub view Sign(garden: Garden) {
  <g transform={standing_at(garden.plot.cell)}>
    match garden.turn {
      none => <Drop kind="waiting"/>
      some(turn) if turn.start <= day.done_until => <text class="gain" y="-14">
        "+{garden.baskets()}"
      </text>
      else => if garden.is_owed { <Drop kind="owed"/> }
    }
  </g>
}

view Drop(kind: Literal) {
  <g class="drop drop-{kind}">
    <path d="M0-4L-6-13A12 12 0 1 1 6-13Z" fill="#fffaf0"/>
    <path class="droplet" d="M0-31Q5-25 5-22A5 5 0 0 1-5-22Q-5-25 0-31Z"/>
  </g>
}
