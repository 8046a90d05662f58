import ./dancers { Dancer, Pose }
import ./grid { Square }
import ./wires { Wire }

// The arch is a G in a map, for the goal. town/editions.tests fingerprints the streets in these
// symbols.
pub table Tile | symbol: u8 | is_street: Bool {
  street       | '.'        | true
  bridge       | '='        | true
  arch         | 'G'        | true
  house        | '#'        | false
  tree         | 'T'        | false
  lawn         | ','        | false
  stall        | 's'        | false
  fountain     | 'o'        | false
  water        | '~'        | false
  pole         | '+'        | false
}

// A file of five could walk into its own tail, and then something other than a wire would have to
// refuse a step.
pub type Troupe = List<Dancer> where 2 <= it.size <= 4

// The troupe and its starting squares are both listed from the leader back.
pub data Level {
  tiles: Map<Square, Tile>,
  columns: Int,
  rows: Int,
  wires: List<Wire>,
  troupe: Troupe,
  start: List<Square>,
  arch: Square,
}

// Reads a map that's drawn in the tiles' symbols, with a digit for each dancer's place in the file.
// The maps are part of the program, so a mistake in one is a panic.
pub fn Level.new(map: Str, take wires: List<Wire>, take troupe: Troupe) -> Level {
  lines = map.lines()
  var tiles = Map<Square, Tile>()
  for row, line in lines {
    for column, symbol in line.bytes { tiles[Square { column, row }] = tile_for(symbol) }
  }

  start = List.filled_by(troupe.size, place => locate(lines, '1' + u8(place)))
  arch = locate(lines, Tile.arch.symbol)
  Level { tiles, columns: lines[0].size, rows: lines.size, wires, troupe, start, arch }
}

pub fn tile_for(symbol: u8) -> Tile {
  if symbol.is_digit() { return :street }
  Tile.all.first_where(tile => tile.symbol == symbol) else panic("a map has an unknown symbol")
}

fn locate(lines: [Str], symbol: u8) -> Square {
  for row, line in lines {
    if line.bytes.find(symbol) is some(column) { return Square { column, row } }
  }

  panic("a map lacks its arch or a dancer")
}

// The same street with this dancer in front, or none if they aren't in its troupe.
pub fn Level.led_by(self, leader: Dancer) -> Level? {
  claim (result is not none) == @troupe.has(leader)
  claim if result is some(led) { is_led_by(led, self, leader) }

  place = try @troupe.find(leader)
  Level { ..self, troupe: [leader] + @troupe[..place] + @troupe[place + 1..] }
}

// The leader is in front and the others are in their usual order. Nobody has joined or left, and
// nothing but the file has changed.
pub spec fn is_led_by(led: Level, usual: Level, leader: Dancer) -> Bool {
  led.troupe[0] == leader
    and led.troupe.filter(it => it != leader) == usual.troupe.filter(it => it != leader)
    and is_permutation(led.troupe, usual.troupe)
    and identical(led, Level { ..usual, troupe: led.troupe })
}

pub fn Level.is_street(self, square: Square) -> Bool {
  claim result == (@tiles.get(square) is some(:street | :bridge | :arch))

  @tiles.get(square)?.is_street else false
}

// The height of the lowest wire over a square, or none under the open sky.
pub fn Level.headroom(self, square: Square) -> Int? {
  claim every wire in @wires {
    if wire.height_over(square) is some(height) { result is some(lowest) and lowest <= height }
  }

  claim if result is not none {
    any wire in @wires { wire.height_over(square) == result }
  }

  @wires.filter_map(wire => wire.height_over(square)).min()
}

// To touch a wire is not to clear it.
pub fn Level.clears(self, pose: Pose, square: Square) -> Bool {
  claim result == every wire in @wires {
    if wire.height_over(square) is some(height) { pose.height < height }
  }

  not @wires.any(wire => wire.height_over(square) is some(height) and height <= pose.height)
}

// The tallest pose that passes under the wires on a square, or none if no pose does.
pub fn Level.tallest_pose(self, square: Square) -> Pose? {
  claim every pose: Pose {
    if @clears(pose, square) returns is_clear {
      is_clear == (result is some(tallest) and pose.height <= tallest.height)
    }
  }

  Pose.all.first_where(pose => @clears(pose, square))
}

// A street square with a wire over it, and the tallest pose that passes there.
pub data Crossing { square: Square, height: Int, pose: Pose }

pub fn Level.crossings(self) -> List<Crossing> {
  @tiles.keys().filter(square => @is_street(square)).filter_map(square => {
    some(Crossing { square, height: try @headroom(square), pose: try @tallest_pose(square) })
  })
}
