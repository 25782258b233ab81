// The sun and the moon, the shadows that they cast, and the night.
import ../day
import ../point { Point, line, polygon }
import ../rules/layout { Layout }
import ./palm { stances }
import ./projection { middle, standing_at, tilted }

// How far the sun or the moon has come across the sky, in degrees.
live swing = (if day.minute < 720.0 { day.minute } else { day.minute - 720.0 }) / 4.0

pub live darkness = ramp(day.minute, 660.0, 800.0) - ramp(day.minute, 1300.0, 1440.0)
live twilight = 1.0 - ramp(@swing, 0.0, 35.0) + ramp(@swing, 145.0, 180.0)

// Rises from 0 to 1 as the value goes from `from` to `to`.
fn ramp(value: F64, from: F64, to: F64) -> F64 { ((value - from) / (to - from)).clamp(0.0, 1.0) }

const stars = List.filled_by(220, i => "M{i * i * 37 % 1801 - 900} {30 - i * 149 % 431}h0").join("")

pub view Heavens() {
  <linearGradient id="twilight" gradientUnits="userSpaceOnUse" x1="0" y1="-160" x2="0" y2="120">
    <stop offset="0" stop-color="#f2b8b0" stop-opacity="0.1"/>
    <stop offset="1" stop-color="#ffc078"/>
  </linearGradient>
  <rect x="-2000" y="-1200" width="4000" height="1400" fill="url(#twilight)" opacity={@twilight}/>
  if @darkness > 0.0 {
    <rect
      x="-2000"
      y="-1200"
      width="4000"
      height="1400"
      fill="#10163c"
      fill-opacity={0.96 * @darkness}
    />
    <path
      d={stars}
      stroke="#fff"
      stroke-width="2.5"
      stroke-linecap="round"
      stroke-opacity={@darkness}
    />
  }

  arc = Point.polar(1.0, @swing)

  <g
    transform="translate({480.0 * arc.x} {112.0 - 205.0 * arc.y})"
    fill={if day.minute < 720.0 { "#fff6cf" } else { "#fff" }}
  >
    <circle r="52" fill-opacity="0.15"/>
    <circle r="38" fill-opacity="0.2"/>
    <circle r="26"/>
  </g>
}

const crown: List<Point> =
  List.filled_by(18, i => tilted(Point.polar(if i % 2 == 0 { 40.0 } else { 15.0 }, 20.0 * F64(i))))

// The palms' shadows swing round just as the one on the board does.
pub view Shadows(layout: Layout) {
  live feet = layout.plots.flat_map(
    plot => stances(plot).map(stance => tilted(middle(plot.cell)).plus(stance.foot))
  )

  away = Point.polar(1.0, 180.0 - @swing)
  reach = Point(46.0 * away.x, 4.0 + 9.0 * away.y)

  <g fill="#2c3320" stroke="#2c3320" fill-opacity="0.22" stroke-opacity="0.2">
    <path
      d={@feet.map(foot => line([foot, foot.plus(reach.times(0.8))])).join("")}
      stroke-width="3"
    />
    <g transform="translate({reach.svg()})" stroke="none"><Crowns feet={@feet}/></g>
  </g>
}

view Crowns(feet: [Point]) {
  <path d={feet.map(foot => polygon(crown.map(tip => tip.plus(foot)))).join("")}/>
}

pub view Night(layout: Layout) {
  if @darkness > 0.0 {
    // The tint thins out toward the top, which leaves the moon and the stars bright.
    <linearGradient id="tint" gradientUnits="userSpaceOnUse" x1="0" y1="-130" x2="0" y2="50">
      <stop offset="0" stop-color="#021a86" stop-opacity="0.1"/>
      <stop offset="1" stop-color="#021a86"/>
    </linearGradient>
    <radialGradient id="lamplight">
      <stop offset="0" stop-color="#ffd470" stop-opacity="0.75"/>
      <stop offset="1" stop-color="#ff9d3c" stop-opacity="0"/>
    </radialGradient>
    <rect
      id="night"
      x="-2000"
      y="-1200"
      width="4000"
      height="3100"
      fill="url(#tint)"
      fill-opacity={0.42 * @darkness}
    />
    for house in layout.houses {
      <circle
        transform={standing_at(house.cell)}
        cx="10"
        r="44"
        fill="url(#lamplight)"
        fill-opacity={@darkness}
      />
    }
  }
}
