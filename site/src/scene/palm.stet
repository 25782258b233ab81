import ../point { Point, polygon }
import ../rules/plot { Plot }
import ./projection { quirk }

const back_fronds = fronds([-165.0, -128.0, -90.0, -52.0, -15.0, 25.0, 155.0], 27.0)
const middle_fronds = fronds([-148.0, -108.0, -70.0, -32.0, 5.0, 175.0], 23.0)
const front_fronds = fronds([-125.0, -55.0, 55.0, 125.0], 14.0)

// `foot` is measured from the middle of the palm's plot.
pub data Stance { foot: Point, size: F64, lean: F64 }

// Palms stand at a plot's left and right corners, where they hide the least.
pub fn stances(plot: Plot) -> List<Stance> {
  List.filled_by(plot.palms, i => Stance {
    foot: Point(if i == 0 { -29.0 } else { 29.0 }, 1.0),
    size: 0.8 + 0.28 * quirk(plot.cell, i),
    lean: 16.0 * quirk(plot.cell, i + 2) - if i == 0 { 4.0 } else { 16.0 },
  })
}

pub view Palm(stance: Stance) {
  <g transform="translate({stance.foot.svg()}) scale({stance.size}) rotate({stance.lean})">
    <g class="palm sprouting">
      <path d="M-3 0Q-3-26 1-48H4Q1-26 3 0Q0 2-3 0Z" fill="#8a5a34"/>
      <path
        d="M0 0Q-1-26 2.5-48"
        fill="none"
        stroke="#64401f"
        stroke-width="4"
        stroke-dasharray="1 3.5"
      />
      <g class="crown" transform="translate(2.5 -48)">
        <path d={back_fronds} fill="#27633d"/>
        <path d="M-3 5v2M4 5v3" stroke="#e08a26" stroke-width="5" stroke-linecap="round"/>
        <path d={middle_fronds} fill="#3d8a48"/>
        <path d={front_fronds} fill="#6cb054"/>
      </g>
    </g>
  </g>
}

fn fronds(angles: [F64], length: F64) -> Text { angles.map(angle => frond(angle, length)).join("") }

// A drooping leaf, whose edges zigzag to suggest leaflets.
fn frond(angle: F64, length: F64) -> Text {
  var left = List<Point>(), right = List<Point>()
  for step in 0..=10 {
    along = F64(step) / 10.0
    spine = Point.polar(length * along, angle).raised(-9.0 * along * along)
    width = along * (1.0 - along) * if step % 2 == 0 { 8.0 } else { 17.0 }
    left.push(spine.plus(Point.polar(width, angle - 60.0)))
    right.push(spine.plus(Point.polar(width, angle + 60.0)))
  }

  polygon(left + right.reversed())
}
