import ../rules/grid { Direction, Square }
import ../rules/level { Tile }

// A street that's being laid out. Most are thrown away, so it's quicker to read than a Level.
// A square is lawn until something is put on it.
pub type Plan { pub readonly columns: Int, pub readonly rows: Int, tiles: List<Tile> }

pub fn Plan.new(columns: Int, rows: Int) -> Plan {
  Plan { columns, rows, tiles: List.filled(columns * rows, Tile.lawn) }
}

// These are in rows from the north, and `index` gives a square's place among them.
pub fn Plan.squares(self) -> List<Square> {
  List.filled_by(@tiles.size, i => Square { column: i % @columns, row: i / @columns })
}

pub fn Plan.index(self, square: Square) -> Int { square.row * @columns + square.column }

// This is none beyond the edge.
pub fn Plan.at(self, square: Square) -> Tile? {
  if not (0 <= square.column < @columns and 0 <= square.row < @rows) { return none }
  @tiles[@index(square)]
}

pub fn Plan.put(edit self, square: Square, tile: Tile) { @tiles[@index(square)] = tile }

pub fn Plan.is_road(self, square: Square) -> Bool { @at(square)?.is_street else false }

// How many squares lie between this one and a side.
pub fn Plan.inset(self, square: Square, side: Direction) -> Int {
  match side {
    :north => square.row
    :east => @columns - 1 - square.column
    :south => @rows - 1 - square.row
    :west => square.column
  }
}

pub fn Plan.is_inside(self, square: Square) -> Bool {
  0 < square.column < @columns - 1 and 0 < square.row < @rows - 1
}

// Paves these squares, unless something is in the way or the roads would be hard to read.
pub fn Plan.pave(edit self, lane: [Square]) -> Bool {
  if not lane.all(square => @at(square) is some(:lawn | :street)) { return false }
  fresh = lane.filter(square => not @is_road(square))
  for square in fresh { @put(square, :street) }
  if fresh.all(square => @is_tidy(square)) { return true }
  for square in fresh { @put(square, :lawn) }

  false
}

// A lane is one square wide, and never touches another at just a corner.
fn Plan.is_tidy(self, road: Square) -> Bool {
  Direction.all.all(way => {
    (ahead, beside) = (road.toward(way), road.toward(way.right()))
    not @is_road(ahead.toward(way.right())) or @is_road(ahead) != @is_road(beside)
  })
}

// The fewest steps from one square to another, by roads that aren't closed.
pub fn Plan.steps_between(self, from: Square, to: Square, closed: [Square] = []) -> Int? {
  var is_seen = List.filled(@tiles.size, false), waiting = Deque<(Square, Int)>()
  for square in closed { is_seen[@index(square)] = true }
  waiting.push_back((from, 0))
  while waiting.pop_front() is some((square, steps)) {
    if square == to { return steps }
    for way in Direction.all {
      next = square.toward(way)
      if @is_road(next) and not is_seen[@index(next)] {
        is_seen[@index(next)] = true
        waiting.push_back((next, steps + 1))
      }
    }
  }

  none
}

// The map that `Level.new` reads, with the file listed from its leader back.
pub fn Plan.map(self, file: [Square]) -> Text {
  var map = ""
  for square in @squares() {
    if square.column == 0 and square.row > 0 { map.add("\n") }
    symbol = file.find(square).map(place => '1' + u8(place)) else @tiles[@index(square)].symbol
    map.push(symbol)
  }

  map
}
