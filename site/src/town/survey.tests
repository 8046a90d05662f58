// Measures a level plainly, from the rules in README.md. It shares no code with the grades, the
// solver or whatever laid the level out.
import ../rules/dancers { Dancer }
import ../rules/grid { Square }
import ../rules/level { Level }
import ../rules/wires { Wire }

table dance(dancer: Dancer) -> List<Int> {
  :odile   => [400, 400, 320]
  :kwesi   => [400, 400, 400, 320]
  :marisol => [400, 400, 400, 240, 240]
  :teo     => [400, 320]
  :imani   => [400, 320, 240, 320]
  :anselm  => [400, 400, 320, 240, 240, 320]
}

pub fn height_on(dancer: Dancer, beat: Int) -> Int {
  dance(dancer)[(beat - 1) % dance(dancer).size]
}

// The lowest of these wires over each square that they cross, on the road or off it.
pub fn heights(wires: [Wire]) -> Map<Square, Int> {
  var lowest = Map<Square, Int>()
  for wire in wires {
    for along in 0..=wire.span {
      height = 560 - 4 * wire.sag * along * (wire.span - along) / (wire.span * wire.span)
      edit known = lowest.get_or_insert(wire.from.toward(wire.direction, squares: along), height)
      known = min(known, height)
    }
  }

  lowest
}

// The squares under these wires that someone this tall wouldn't clear.
pub fn too_low_for(tall: Int, wires: [Wire]) -> List<Square> {
  heights(wires).filter((_, height) => height <= tall).keys()
}

pub fn roads_beside(level: Level, square: Square) -> List<Square> {
  [(0, -1), (1, 0), (0, 1), (-1, 0)]
    .map(((across, down)) => Square { column: square.column + across, row: square.row + down })
    .filter(next => level.tiles.get(next) is some(:street | :bridge | :arch))
}

// Moves every file that there could be, a beat at a time, until none has anything new to try. The
// dances all repeat after 60 beats.
pub fn earliest_finish(level: Level, wires: [Wire]) -> Int? {
  overhead = heights(wires)
  var files = Set.of([level.start]), tried = Set<(List<Square>, Int)>(), beat = 1
  while not files.is_empty() {
    beat += 1
    tall = level.troupe.map(dancer => height_on(dancer, beat))
    var moved = Set<List<Square>>()
    for file in files {
      for ahead in roads_beside(level, file[0]) {
        next = [ahead] + file[..file.size - 1]
        is_clear = every i, square in next { tall[i] < (overhead.get(square) else 999) }
        if ahead == file[1] or not is_clear { continue }
        if ahead == level.arch { return beat }
        if tried.add((next, beat % 60)) { _ = moved.add(next) }
      }
    }

    files = moved
  }

  none
}

// Each dancer with whom in front the file can finish, with that file and its earliest finish.
pub fn finishes_by_leader(level: Level) -> List<(Dancer, List<Dancer>, Int)> {
  level.troupe.filter_map(leader => {
    file = [leader] + level.troupe.filter(other => other != leader)
    (leader, file, try earliest_finish(Level { ..level, troupe: file }, level.wires))
  })
}

// The road squares within some steps of one, by routes that keep off the closed ones.
pub fn within(steps: Int, from: Square, level: Level, closed: [Square] = []) -> Set<Square> {
  var reached = Set.of([from]), edge: List<Square> = [from]
  for _ in 0..steps {
    edge = edge.flat_map(square => roads_beside(level, square)).filter(next => not closed.has(next))
    edge = edge.filter(square => not reached.has(square))
    for square in edge { _ = reached.add(square) }
  }

  reached
}

pub fn has_a_way_around(closed: [Square], level: Level) -> Bool {
  within(level.tiles.size, level.start[0], level, closed).has(level.arch)
}

pub fn takes_a_sweep(level: Level) -> Bool {
  not has_a_way_around(too_low_for(320, level.wires), level)
}
