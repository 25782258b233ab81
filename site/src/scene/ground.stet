// The plateau, its soil, and the green that spreads round the gardens.
import ../point { Point }
import ../rules/cell { Cell, all_cells, side }
import ../rules/land { Land }
import ../rules/layout { Layout }
import ./projection { lying_at, quirk, tilted }

pub view Cliffs() {
  <path fill="#8a5432" opacity="0.25" d="M-550 356L0 688 550 356 0 300Z"/>
  <path fill="#b0703f" d="M-528 312L0 624V668L-130 596-250 518-400 436-534 352Z"/>
  <path fill="#c9884f" d="M528 312L0 624V668L150 584 270 506 410 430 534 352Z"/>
  <path class="strata" d="M-530 326L0 638 530 326M-532 340L0 653 532 340"/>
}

// The cells' letters and numbers are carved along the two cliffs.
pub view Coordinates() {
  for i in 0..side {
    along = F64(100 * i + 50)
    <text transform="translate({tilted(Point(along, 1200.0)).svg()}) skewY(30)" y="25">
      {Cell(i, 0).name().first_bytes(1)}
    </text>
    <text transform="translate({tilted(Point(1200.0, along)).svg()}) skewY(-30)" y="25">
      "{i + 1}"
    </text>
  }
}

pub view Soil(land: Land) {
  <rect width="1200" height="1200" fill="#f3dba9"/>
  for cell in all_cells key cell.name() {
    <g transform={lying_at(cell)}>
      if (cell.column + cell.row) % 2 == 0 {
        <rect class="check" x="-50" y="-50" width="100" height="100"/>
      }
      match land.ground(cell) {
        :silt => {
          <rect fill="#b98f62" x="-49" y="-49" width="98" height="98" rx="24"/>
          <path
            class="cracks"
            transform="rotate({quirk(cell, 0) * 360.0})"
            d="M-36-14L-12-6 0-32M-12-6L-4 14-24 30M-4 14L20 8 36 20M20 8L26-20"
          />
        }
        :sand if quirk(cell, 1) < 0.3 => <path
          class="ripples"
          d="M-30 14Q-6 8-4-8T14-32M-10 32Q12 24 14 10T32-14"
        />
        :sand if quirk(cell, 1) > 0.85 => <Pebbles cell={cell}/>
        else => {}
      }
    </g>
  }
}

view Pebbles(cell: Cell) {
  for i in 0..3 {
    at = Point.polar(10.0 + 8.0 * F64(i), quirk(cell, i + 2) * 360.0)
    <circle cx={at.x} cy={at.y} r={6 - i} fill="#d3aa74"/>
  }
}

pub view Greenery(layout: Layout) {
  <radialGradient id="green">
    <stop offset="0.4" stop-color="#7fae4e" stop-opacity="0.8"/>
    <stop offset="1" stop-color="#a9c060" stop-opacity="0"/>
  </radialGradient>
  <clipPath id="plateau"><rect width="1200" height="1200"/></clipPath>
  <g clip-path="url(#plateau)">
    for plot in layout.plots {
      <g transform={lying_at(plot.cell)}>
        <circle class="green" r={100 + 28 * plot.palms} fill="url(#green)"/>
      </g>
    }
  </g>
}
