import ./rules/dancers { Pose }
import ./rules/level { Tile }
import ./rules/solver

// These came from a separate solver, which followed only the leader and was written in Python.
test "each plate's earliest finish is the known one" {
  earliest = plates.map(plate => plate.puzzle.solution.beat())
  expect earliest == [14, 18, 18, 20, 21, 23, 25, 28, 37, 32, 31, 48]
}

// The page tells dancers apart by who they are, and draws the ground as a rectangle.
test "no plate has a dancer twice, or a ragged map" {
  level = plates[each(0..plates.size)].puzzle.opening.level
  expect Set.of(level.troupe).size == level.troupe.size
  expect level.tiles.size == level.columns * level.rows
  expect level.tiles.all((square, _) => square.column < level.columns)
}

test "each plate has its own numeral, under which its route is saved" {
  expect plates.map(plate => plate.numeral).join(" ") == "I II III IV V VI VII VIII IX X XI XII"
}

test "every wire hangs between two poles, and a tall dancer can pass beside each" {
  level = plates[each(0..plates.size)].puzzle.opening.level
  for strung in level.wires {
    expect level.tiles.get(strung.from) == Tile.pole and level.tiles.get(strung.to()) == Tile.pole
    expect strung.height_at(1) > Pose.tall.height >= strung.height_at(strung.span / 2)
    expect strung.height_at(strung.span / 2) > Pose.sweep.height
  }
}

test "nobody still has a low wire ahead of them when the leader reaches the arch" {
  level = plates[each(0..plates.size)].puzzle.opening.level
  for square, tile in level.tiles {
    if tile.is_street and not level.clears(:tall, square) {
      expect square.distance_to(level.arch) >= level.troupe.size - 1
    }
  }
}

test "on every plate, the wires rule out the direct way" {
  puzzle = plates[each(0..plates.size)].puzzle
  unwired =
    Puzzle.of(Level { ..puzzle.opening.level, wires: [] }) else panic("it has a way through")
  expect unwired.solution.beat() < puzzle.solution.beat()
}

test "hints lead home from wherever a player has wandered" (plate: u8, wandering: [Direction; 60]) {
  var procession = plates[Int(plate) % plates.size].puzzle.opening
  for direction in wandering { _ = procession.step(direction) }
  if solver.hint(procession) is some(:undo(beats)) {
    for _ in 0..beats { procession.undo() }
  }

  if procession.has_arrived() { return }
  some(:go(direction, steps_left)) = solver.hint(procession) else panic("there should be a way on")
  expect procession.step(direction)
  expect solver.solve(procession)?.beat() == procession.beat() + steps_left - 1
}

// The proof of this says nothing about a call that panics.
test "any game can be saved as a route, and followed again" (
  plate: u8,
  wandering: [Direction; 60],
  goes_home: Bool,
) {
  opening = plates[Int(plate) % plates.size].puzzle.opening
  var saved = opening, replayed = opening
  for direction in wandering { _ = saved.step(direction) }
  if goes_home and solver.solve(saved) is some(finished) { saved = finished }
  replayed.follow(saved.route())
  expect replayed == saved
}
