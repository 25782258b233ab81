// A plot's bed of earth, and the plants that stand in it.
import ../day
import ../point { Point }
import ../rules/forecast { Garden }
import ../rules/plot { Crop }
import ./palm { Palm, stances }
import ./projection { lying_at, tilted }

// Three rows of three, from the back to the front.
const plant_spots: List<Point> =
  List.filled_by(9, i => tilted(Point(F64(i % 3 * 24 - 24), F64(i / 3 * 24 - 24))))

pub view Bed(garden: Garden) {
  live is_wet = garden.turn is some(turn) and turn.start <= day.done_until

  <g class="bed family-{garden.plot.family.name}" transform={lying_at(garden.plot.cell)}>
    <rect
      class="earth"
      class.silt={garden.is_on_silt}
      x="-42"
      y="-42"
      width="84"
      height="84"
      rx="8"
    />
    if @is_wet {
      <path class="furrows" d="M-34-34H34V34H-34ZM-34-12H34M-34 12H34"/>
    }
  </g>
}

pub view Plants(garden: Garden) {
  <g class="crop sprouting" class.wilted={garden.turn is none} key={garden.plot.crop}>
    <Rows crop={garden.plot.crop}/>
  </g>
  for i, stance in stances(garden.plot) key i { <Palm stance={stance}/> }
}

pub view Rows(crop: Crop) {
  match crop {
    :barley => {
      <Strokes shape="l-3-7m3 7v-9m0 9l3-7" color="#a9bd4c" width={1.4}/>
      <Strokes shape="m-3-7l-1-3m4 1v-3m3 5l1-3" color="#f3d670" width={2.4}/>
    }
    :roses => {
      <Strokes shape="m-1-3h2" color="#3f7d45" width={9.0}/>
      <Strokes shape="m-3-4h0m4-3h0m2 4h0" color="#f78fb0" width={3.6}/>
    }
    :melons => {
      <Strokes shape="m-5 0l3-3 7 2" color="#58a047" width={5.0}/>
      <Strokes shape="m0-1h1.5" color="#ffb040" width={6.0}/>
    }
  }
}

// One path repeats a shape for every plant, which keeps a large oasis quick to draw.
view Strokes(shape: Str, color: Literal, width: F64) {
  <path
    d={plant_spots.map(spot => "M{spot.svg()}{shape}").join("")}
    fill="none"
    stroke={color}
    stroke-linecap="round"
    stroke-linejoin="round"
    stroke-width={width}
  />
}
