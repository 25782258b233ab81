// The picture of the oasis, from the back layer to the front.
import ../day
import ../game
import ../hand
import ../pointing
import ./keeper { Keeper, Sign }
import ./light { Night, Shadows }
import ../rules/cell { Cell, all_cells }
import ./backdrop { Backdrop }
import ./garden { Bed, Plants }
import ./ground { Cliffs, Coordinates, Greenery, Soil }
import ./house { Dwelling }
import ./projection { standing_at, tilt }
import ./rock { Rock }
import ./squares { Marks, Squares }
import ./water { Channels, Course, Route, Sluices, Spring, Stream }

const back_to_front: List<Cell> = all_cells.sorted_by(cell => cell.column + cell.row)

pub view Scene() {
  live layout = game.oasis.layout
  live shows_ground = day.phase != :dawn or hand.tool is :channel | :sluice | :clear

  <svg
    class="scene"
    class.faded-crowns={@shows_ground}
    viewBox="-550 -120 1100 810"
    role="group"
    aria-label="The oasis"
  >
    <g aria-hidden="true" pointer-events="none">
      <Backdrop/>
      <Cliffs/>
      <Coordinates/>
      <g transform={tilt}>
        <Soil land={@layout.land}/>
        <Greenery layout={@layout}/>
        for garden in game.forecast.gardens key garden.plot.cell { <Bed garden={garden}/> }
        if day.phase == :dawn { <Marks/> }
        <Channels rota={game.oasis.rota}/>
        if hand.tool is :look | :sluice and pointing.square is some(cell) {
          <Route layout={@layout} cell={cell}/>
        }
        <Course network={@layout.network} turns={game.forecast.round.turns}/>
        if day.turn is some(turn) { <Stream network={@layout.network} turn={turn}/> }
        <Sluices layout={@layout}/>
        <Spring cell={@layout.network.spring}/>
      </g>
      <Shadows layout={@layout}/>
      for cell in back_to_front key cell { <Upright cell={cell}/> }
      <Night layout={@layout}/>
      <Keeper/>
      for garden in game.forecast.gardens key garden.plot.cell { <Sign garden={garden}/> }
    </g>
    <g transform={tilt}><Squares/></g>
  </svg>
}

view Upright(cell: Cell) {
  <g
    transform={standing_at(cell)}
    class.in-the-way={pointing.square is some(pointed) and hides(cell, pointed)}
  >
    if game.oasis.layout.land.ground(cell) == :rock {
      <Rock cell={cell}/>
    } else if game.oasis.layout.house_at(cell) is some(house) {
      <Dwelling family={house.family}/>
    } else if game.forecast.garden_at(cell) is some(garden) {
      <Plants garden={garden}/>
    }
  </g>
}

// Whether a palm on one cell could stand in front of the other.
fn hides(front: Cell, back: Cell) -> Bool {
  front != back and 0 <= front.column - back.column <= 2 and 0 <= front.row - back.row <= 2
}
