// The shadow board, on which the keeper marks the day's turns.
import ../game
import ../point { line }
import ../pointing
import ../rules/round { Turn }
import ../words
import ./dial { Band, label_spots, sector }

pub view Board(minute: F64) {
  <svg
    viewBox="-200 -30 400 234"
    role="img"
    aria-label="The shadow board, marked with today's turns"
  >
    <pattern
      id="hatching"
      width="4"
      height="4"
      patternUnits="userSpaceOnUse"
      patternTransform="rotate(45)"
    >
      <rect width="4" height="4" fill="#d9cbb0"/>
      <rect width="1.5" height="4" fill="#7d6a52"/>
    </pattern>
    <path class="edge" d="M-196-20H196V4A196 196 0 0 1-196 4Z"/>
    <path class="face" d="M-196-26H196V0A196 196 0 0 1-196 0Z"/>
    <g on.pointerleave={pointing.leave_squares()}>
      for i, turn in game.forecast.round.turns key i { <Sector turn={turn}/> }
    </g>
    <Shadow minute={minute}/>
    for band in Band.all { <Hours band={band}/> }
    <circle r="9" fill="#8a5a24"/>
    <circle cy="-2" r="7" fill="#f0c463"/>
  </svg>
}

// Pointing at a turn picks out its cell on the map, and the other way round.
view Sector(turn: Turn) {
  live cell = turn.job.cell()
  live family = game.forecast.garden_for(turn)?.plot.family

  <path
    class="sector family-{@family?.name else "none"}"
    class.filling={@family is none}
    class.pointed={pointing.square == @cell}
    d={sector(turn.start, turn.end())}
    on.pointerenter={pointing.at_square(@cell)}
  />
  if @family is some(family) {
    for i, at in label_spots(turn.start, turn.end()) key i {
      <text class="initial" x={at.x} y={at.y}>{family.title.first_bytes(1)}</text>
    }
  }
}

view Hours(band: Band) {
  <text class="caption" x={-band.middle()} y="-12">"{band.name}rise"</text>
  <text class="caption" x={band.middle()} y="-12">"{band.name}set"</text>
  for hour in 0..=12 {
    minute = band.start + 60 * hour
    <path
      class="tick"
      d={line([band.point(band.outer, minute), band.point(band.outer + 5.0, minute)])}
    />
    if band == :sun or hour % 2 == 0 {
      at = band.point(band.outer + 15.0, minute)
      <circle class="hour-plate" cx={at.x} cy={at.y} r="9"/>
      <text class="hour" x={at.x} y={at.y}>"{words.hour(minute)}"</text>
    }
  }
}

view Shadow(minute: F64) {
  band = Band.at(minute)

  <path
    id="shadow"
    transform="rotate({band.angle(minute).to_fixed(1)})"
    d="M0-7L{band.inner}-4 {band.outer + 6.0} 0 {band.inner} 4 0 7Z"
  />
}
