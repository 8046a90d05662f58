import ./dancers { Dancer }
import ./level { Level, is_led_by }
import ./procession { Procession }
import ./solver

// A level that has been solved. The page can only offer a Puzzle, and the solution is a Procession,
// so every one of its steps was along the street and clear of the wires.
pub type Puzzle { pub readonly opening: Procession, pub readonly solution: Procession }
  claim @opening.beat() == 1 and @solution.has_arrived()
  claim @solution.level == @opening.level
  claim @solution.trail.size >= @opening.trail.size
  claim @solution.trail[..@opening.trail.size] == @opening.trail

// The search isn't trusted. What it finds is checked here, and without a solution there's no
// puzzle.
pub fn Puzzle.of(take level: Level) -> Puzzle? {
  claim if result is some(puzzle) { identical(puzzle.opening.level, Frozen.of(level)) }
  claim if result is some(puzzle) {
    puzzle.solution.trail[..level.troupe.size] == level.start.reversed()
      and puzzle.solution.trail.last() == level.arch
  }

  opening = try Procession.line_up(Frozen.of(level))
  solution = try solver.solve(opening)
  if not solution.has_arrived() or solution.level != opening.level { return none }
  if solution.trail[..opening.trail.size] != opening.trail { return none }
  Puzzle { opening, solution }
}

// Another leader changes the whole count, and often leaves no way through. Then there's no puzzle.
pub fn Puzzle.led_by(self, leader: Dancer) -> Puzzle? {
  claim if leader == @opening.leader() { identical(result, some(self)) }
  claim if result is some(led) { is_led_by(led.opening.level, @opening.level, leader) }

  if leader == @opening.leader() { return self }
  Puzzle.of(try @opening.level.led_by(leader))
}

// The puzzle behind each dancer who can lead it.
pub fn Puzzle.by_leader(self) -> Map<Dancer, Puzzle> {
  claim result.has(@opening.leader())
  claim every leader, led in result { is_led_by(led.opening.level, @opening.level, leader) }

  var puzzles = Map<Dancer, Puzzle>()
  for dancer in @opening.level.troupe {
    if @led_by(dancer) is some(led) { puzzles[dancer] = led }
  }

  puzzles
}

expect Puzzle.of(Level("21..G", [], [:odile, :kwesi]))?.solution.beat() == 4
expect Puzzle.of(Level("21.#G", [], [:odile, :kwesi])) is none
