// The places where an oasis can be founded.
import json { Json }
import ./cell { Cell, all_cells, side }

pub type Ground = sand | silt | rock | spring

pub table Land | title: Str        | blurb: Str {
  cliff        | "Under the Cliff" | "Open sand, with three beds of silt to choose from."
  gorge        | "The Gorge"       | "The best soil lies beyond a wall of rock."
  crossing     | "The Crossing"    | "The spring is in the middle, and the silt is in the corners."
}

pub Land is Json

// In these maps, # is rock, ~ is silt and S is the spring.
const cliff_map = """
  ####........
  ###......~~.
  ##S......~~.
  #.......#...
  ........##..
  ............
  ......~.....
  ..#....~~...
  ..##...~~~..
  .~......~...
  .~~~........
  ..~.......#.
  """

const gorge_map = """
  #####....###
  ###.......##
  ##S......##.
  #.......##..
  #......##.~.
  .......#.~~.
  ........~~..
  ....##.~~...
  ...##...~...
  ..##..~.....
  ###..~~.....
  ##.........#
  """

const crossing_map = """
  ##........~~
  #~~....#..~~
  .~~....#....
  ............
  ....S.......
  ..........#.
  .##.......#.
  ............
  ............
  .....#...~~.
  ~~...##..~~.
  ~~..........
  """

const grounds: List<List<Ground>> = [
  read_map(cliff_map),
  read_map(gorge_map),
  read_map(crossing_map),
]

fn read_map(map: Str) -> List<Ground> {
  map.replace("\n", "").bytes.map(mark => match mark {
    '#' => Ground.rock
    '~' => :silt
    'S' => :spring
    else => :sand
  })
}

// Beyond the map's edge, it's all rock.
pub fn Land.ground(self, cell: Cell) -> Ground {
  if cell.is_on_map() { grounds[Int(self)][cell.row * side + cell.column] } else { :rock }
}

pub fn Land.spring(self) -> Cell {
  all_cells.first_where(cell => @ground(cell) == :spring) else panic("the map has no spring")
}

test "every map is whole, and has one spring" {
  map = grounds[each(0..Land.all.size)]
  expect map.size == side * side and map.count(ground => ground == :spring) == 1
}
