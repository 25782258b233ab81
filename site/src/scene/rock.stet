import ../point { Point, polygon }
import ../rules/cell { Cell }
import ./projection { quirk, tilted }

const corners = 7
const face_colors: List<Literal> = ["#d99a62", "#c98650", "#b47243", "#9d5f3a"]

// Rocks at the back are tall. Those in front are low, so that they hide nothing.
pub view Rock(cell: Cell) {
  height = F64(max(0, 4 - cell.column - cell.row)) * 15.0 + 12.0 + quirk(cell, 22) * 22.0
  foot = outline(cell)
  slope = 0.5 * quirk(cell, 20) - 0.25
  top = foot.map(
    corner => corner.times(0.6 + 0.25 * quirk(cell, 21)).raised(height + slope * corner.x)
  )

  <path
    d={polygon(foot.map(corner => corner.times(1.12).raised(-2.0)))}
    fill="#8a5432"
    opacity="0.2"
  />
  for i, color in face_colors key i {
    <path
      d={polygon([foot[i], foot[i + 1], top[i + 1], top[i]])}
      fill={color}
      stroke={color}
      stroke-linejoin="round"
    />
  }
  <path d={polygon(top)} fill="#ebb980" stroke="#f1c690" stroke-linejoin="round"/>
}

// The corners go round from the right, by way of the front.
fn outline(cell: Cell) -> List<Point> {
  List.filled_by(
    corners,
    i => tilted(
      Point.polar(
        52.0 + 18.0 * quirk(cell, i),
        360.0 * F64(i) / F64(corners) - 66.0 + 16.0 * quirk(cell, i + corners),
      )
    ),
  )
}
