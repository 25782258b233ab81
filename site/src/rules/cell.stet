// The squares that the land is divided into.
import json { Json }

// The land is this many cells along each side.
pub const side = 12

pub data Cell { column: Int, row: Int }
pub Cell is Json

pub const all_cells: List<Cell> = List.filled_by(side * side, i => Cell(i % side, i / side))

pub fn Cell.new(column: Int, row: Int) -> Cell { Cell { column, row } }

pub fn Cell.is_on_map(self) -> Bool { 0 <= @column < side and 0 <= @row < side }

// Steps go along rows and columns, and never across a corner.
pub fn Cell.steps_to(self, other: Cell) -> Int {
  claim result == @distance(other)

  (@column - other.column).abs() + (@row - other.row).abs()
}

pub spec fn Cell.distance(self, other: Cell) -> Int {
  max(@column - other.column, other.column - @column) + max(@row - other.row, other.row - @row)
}

pub fn Cell.is_beside(self, other: Cell) -> Bool {
  claim result == @touches(other)

  @steps_to(other) == 1
}

// What the claims mean by "beside": the two cells share an edge.
pub spec fn Cell.touches(self, other: Cell) -> Bool {
  (@row == other.row and (@column == other.column + 1 or @column == other.column - 1))
    or (@column == other.column and (@row == other.row + 1 or @row == other.row - 1))
}

pub fn Cell.shifted(self, columns: Int, rows: Int) -> Cell { Cell(@column + columns, @row + rows) }

pub fn Cell.neighbors(self) -> [Cell; 4] {
  [@shifted(1, 0), @shifted(0, 1), @shifted(-1, 0), @shifted(0, -1)]
}

// A name as on a chessboard, such as "C4".
pub fn Cell.name(self) -> Text {
  require @is_on_map()

  "{Char(u8(65 + @column))}{@row + 1}"
}

// The order in which the player is told of several cells.
pub fn by_column_and_row(cells: [Cell]) -> List<Cell> {
  proved require cells.all_distinct(cell => cell)
  claim is_permutation(result, cells) and is_by_column_and_row(result)

  cells.sorted_by(cell => (cell.column, cell.row))
}

pub spec fn is_by_column_and_row(cells: [Cell]) -> Bool {
  every later in 0..cells.size {
    every earlier in 0..later {
      (cells[earlier].column, cells[earlier].row) < (cells[later].column, cells[later].row)
    }
  }
}

expect Cell(2, 3).name() == "C4"
expect Cell(2, 3).is_beside(Cell(2, 4)) and not Cell(2, 3).is_beside(Cell(3, 4))
