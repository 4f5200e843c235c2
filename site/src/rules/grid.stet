// The squares of the baseboard. Each square of track is one section.

pub const columns = 19
pub const rows = 11

pub data Cell { column: Int, row: Int }

pub table Side | across: Int | down: Int {
  north        | 0           | -1
  east         | 1           | 0
  south        | 0           | 1
  west         | -1          | 0
}

pub fn Side.opposite(self) -> Side {
  match self {
    :north => :south
    :east => :west
    :south => :north
    :west => :east
  }
}

pub fn Cell.new(column: Int, row: Int) -> Cell { Cell { column, row } }

// Every square, in reading order.
pub const cells: List<Cell> = List.filled_by(columns * rows, i => Cell(i % columns, i / columns))

pub fn Cell.is_on_board(self) -> Bool { 0 <= @column < columns and 0 <= @row < rows }

pub fn Cell.beside(self, side: Side) -> Cell { Cell(@column + side.across, @row + side.down) }

pub fn Cell.side_toward(self, neighbor: Cell) -> Side {
  Side.all.first_where(side => @beside(side) == neighbor) else panic("the squares don't touch")
}

// How many steps it takes to walk there, where a step may be diagonal.
pub fn Cell.steps_to(self, other: Cell) -> Int {
  max((@column - other.column).abs(), (@row - other.row).abs())
}

// The squares that lead to `goal` without a diagonal step, leaving out this one. A quick drag skips
// squares, and these fill the gap.
pub fn Cell.path_to(self, goal: Cell) -> List<Cell> {
  var path = List<Cell>(), here = self
  while here != goal {
    (across, down) = (goal.column - here.column, goal.row - here.row)
    if across.abs() >= down.abs() {
      here.column += across.clamp(-1, 1)
    } else {
      here.row += down.clamp(-1, 1)
    }

    path.push(here)
  }

  path
}
