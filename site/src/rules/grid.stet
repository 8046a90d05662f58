// Columns count from the west, and rows from the north.
pub data Square { column: Int, row: Int }

pub table Direction | columns: Int | rows: Int {
  north             | 0            | -1
  east              | 1            | 0
  south             | 0            | 1
  west              | -1           | 0
}

pub fn Direction.right(self) -> Direction { Direction.all[(Int(self) + 1) % 4] }

pub fn Direction.opposite(self) -> Direction { @right().right() }

pub fn Direction.left(self) -> Direction { @opposite().right() }

pub fn Square.toward(self, direction: Direction, squares: Int = 1) -> Square {
  Square { column: @column + direction.columns * squares, row: @row + direction.rows * squares }
}

// This is none unless the squares are neighbors.
pub fn Square.direction_to(self, other: Square) -> Direction? {
  claim (result is not none) == (other.distance_to(self) == 1)
  claim every direction: Direction { (result == direction) == (@toward(direction) == other) }

  Direction.all.first_where(direction => @toward(direction) == other)
}

// The number of steps between two squares, if nothing were in the way.
pub fn Square.distance_to(self, other: Square) -> Int {
  (@column - other.column).abs() + (@row - other.row).abs()
}

pub proof fn directions_match_the_map(from: Square, to: Square, direction: Direction) {
  require to == from.toward(direction)
  claim match direction {
    :north => to.column == from.column and to.row == from.row - 1
    :east => to.column == from.column + 1 and to.row == from.row
    :south => to.column == from.column and to.row == from.row + 1
    :west => to.column == from.column - 1 and to.row == from.row
  }
}

expect Square { column: 2, row: 5 }.toward(:north) == Square { column: 2, row: 4 }
expect Square { column: 2, row: 5 }.toward(:east, squares: 3) == Square { column: 5, row: 5 }
expect Square { column: 2, row: 5 }.distance_to(Square { column: 4, row: 2 }) == 5
