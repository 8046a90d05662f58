// What a new street has to be. However a street was laid out, this decides whether it's offered.
import ./dancers { Pose }
import ./grid { Direction, Square }
import ./level { Level }
import ./promises {
  dips_under_another, has_fair_ending, has_fair_heights, is_of_grade, is_road_home, has_to_dip,
  is_barred_without, two_wires_bar_the_way, keeps_within,
}
import ./puzzle { Puzzle }
import ./wires { Wire, tenths }

pub table Grade | title: Str | fewest: Int | most: Int | soonest: Int | latest: Int {
  gentle        | "Gentle"   | 2           | 2         | 14           | 22
  lively        | "Lively"   | 3           | 3         | 23           | 32
  grand         | "Grand"    | 3           | 4         | 33           | 60
}

// The wires have to cost the file at least this many beats.
pub const least_delay = 4

pub fn Grade.admits(self, puzzle: Puzzle) -> Bool {
  claim if result { is_of_grade(puzzle, self) }

  level = puzzle.opening.level
  @has_file(level)
    and @soonest <= puzzle.solution.beat() <= @latest
    and has_plain_heights(level)
    and has_clear_arch(level)
    and @bars_every_route(level)
    and is_delayed(puzzle)
}

fn Grade.has_file(self, level: Level) -> Bool {
  @fewest <= level.troupe.size <= @most
    and level.troupe.all(dancer => level.troupe.count(other => other == dancer) == 1)
}

fn has_plain_heights(level: Level) -> Bool {
  claim if result { has_fair_heights(level) }

  level.tiles.all((square, tile) => {
    height = level.headroom(square) else return true
    not tile.is_street or is_plain(tenths(height))
  })
}

// A wire that read the same as a pose would leave a player guessing whether that pose passes.
fn is_plain(printed: Int) -> Bool {
  printed > tenths(Pose.sweep.height) and Pose.all.all(pose => tenths(pose.height) != printed)
}

// Once the leader arrives, the others dance on through the arch, and no step is checked.
fn has_clear_arch(level: Level) -> Bool {
  claim if result { has_fair_ending(level) }

  is_clear_before = level.tiles.all((square, tile) => {
    not tile.is_street
      or square.distance_to(level.arch) >= level.troupe.size - 1
      or level.clears(:tall, square)
  })

  is_clear_before and Direction.all.all(way => {
    not level.is_street(level.arch.toward(way, squares: -1))
      or level.clears(:tall, level.arch.toward(way))
  })
}

// In Grand, the other wires have to bar the way whichever one is taken down.
fn Grade.bars_every_route(self, level: Level) -> Bool {
  claim if result { has_to_dip(level, self) }

  if not is_barred(level, spared: none) { return false }
  if self != :grand { return true }
  for i in 0..level.wires.size {
    invariant every spared in 0..i { is_barred_without(level, spared) }

    if not is_barred(level, spared: i) { return false }
  }

  proof two_wires_bar_the_way(level)
  true
}

// Whether every route to the arch has to dip under a wire, other than the one that's spared.
fn is_barred(level: Level, spared: Int?) -> Bool {
  claim if result { is_barred_without(level, spared) }

  reached = walked_tall(level, spared)
  if reached.has(level.arch) or not is_closed(level, reached, spared) { return false }
  prove every road: List<Square> {
    if is_road_home(level, road) { dips_under_another(level, road, spared) }
  } by {
    if not dips_under_another(level, road, spared) {
      keeps_within(level, road, reached, spared, road.size - 1)
    }
  }

  true
}

// The squares that the leader could walk to without dipping, but for under the spared wire.
fn walked_tall(level: Level, spared: Int?) -> Set<Square> {
  var reached = Set.of([level.start[0]]), waiting: List<Square> = [level.start[0]]
  while waiting.pop() is some(square) {
    for way in Direction.all {
      next = square.toward(way)
      if level.is_street(next) and not dips(level, next, spared) and reached.add(next) {
        waiting.push(next)
      }
    }
  }

  reached
}

// The walk isn't trusted. This checks that it began with the leader, and left no way out untried.
pub fn is_closed(level: Level, reached: Set<Square>, spared: Int?) -> Bool {
  level.start.first() is some(leader) and reached.has(leader) and reached.all(square => {
    Direction.all.all(way => {
      next = square.toward(way)
      not level.is_street(next) or dips(level, next, spared) or reached.has(next)
    })
  })
}

pub fn dips(level: Level, square: Square, spared: Int?) -> Bool {
  any i, wire in level.wires { i != spared and wire.is_low_over(square) }
}

fn is_delayed(puzzle: Puzzle) -> Bool {
  puzzle.solution.beat() >= unwired_finish(puzzle) + least_delay
}

// The earliest finish that there would be with no wires.
pub fn unwired_finish(puzzle: Puzzle) -> Int {
  Puzzle.of(Level { ..puzzle.opening.level, wires: [] })?.solution.beat()
    else panic("taking wires down closes no road")
}
