import ../plates { plates }
import ../rules/grades { Grade }
import ../rules/level { Level }
import ./streets { lay_out }

fn squares_of(level: Level, is_wanted: fn(Tile) -> Bool) -> List<Square> {
  level.tiles.filter((_, tile) => is_wanted(tile)).keys()
}

// The same roads have the same outline, wherever they are on the plate.
fn outline(level: Level) -> List<(Int, Int)> {
  roads = squares_of(level, tile => tile.is_street)
  roads.map(road => (road.column - roads[0].column, road.row - roads[0].row))
}

test "every street has its own roads and name, and looks like a plate" {
  set_time_limit(480s)
  var outlines = Set.of(plates.map(plate => outline(plate.puzzle.opening.level)))
  var names = Set.of(plates.map(plate => plate.title))
  for grade in Grade.all {
    for number in 1..=999 {
      street = lay_out(grade, number)
      level = street.puzzle.opening.level
      expect outlines.add(outline(level)) and names.add(street.title)
      expect level.columns <= 12 and level.rows <= 9
      expect level.tiles.size == level.columns * level.rows
      expect [Tile.house, :tree].all(tile => level.tiles.values().has(tile))
      poles = level.wires.flat_map(wire => [wire.from, wire.to()])
      expect Set.of(poles) == Set.of(squares_of(level, tile => tile == :pole))
    }
  }
}

fn side_of(level: Level, square: Square) -> Direction {
  Direction.all.first_where(side => not level.tiles.has(square.toward(side)))
    else panic("it should be at the edge")
}

test "the first 30 of each grade start and end on every side, and have every kind of scenery" {
  grade = each(Grade.all)
  levels = List.filled_by(30, i => lay_out(grade, i + 1).puzzle.opening.level)
  expect Set.of(levels.map(level => side_of(level, level.start[level.start.size - 1]))).size == 4
  expect Set.of(levels.map(level => side_of(level, level.arch))).size == 4
  expect Set.of(levels.flat_map(level => level.tiles.values())).size == Tile.all.size
}
