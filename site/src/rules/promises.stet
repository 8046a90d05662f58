// What README.md promises of a new street. The figures are written out again here, so that they
// can disagree with those in grades.stet. None of this runs.
import ./dancers { Dancer }
import ./grades { Grade, dips, is_closed }
import ./grid { Direction, Square }
import ./level { Level, is_led_by }
import ./procession { Procession }
import ./puzzle { Puzzle }
import ./wires { Wire }

pub spec fn is_of_grade(puzzle: Puzzle, grade: Grade) -> Bool {
  level = puzzle.opening.level
  (dancers, beat) = (level.troupe.size, puzzle.solution.beat())
  is_in_table = match grade {
    :gentle => dancers == 2 and 14 <= beat <= 22
    :lively => dancers == 3 and 23 <= beat <= 32
    :grand => 3 <= dancers <= 4 and 33 <= beat <= 60
  }

  is_in_table
    and (every later in 0..dancers {
      every earlier in 0..later { level.troupe[earlier] != level.troupe[later] }
    })
    and has_fair_heights(level)
    and has_fair_ending(level)
    and has_to_dip(level, grade)
}

pub spec fn has_to_dip(level: Level, grade: Grade) -> Bool {
  every road: List<Square> {
    if is_road_home(level, road) {
      (any wire in level.wires { dips_under(wire, road) })
        and if grade == :grand { dips_under_two(level, road) }
    }
  }
}

// No height over the road would be printed as 4.0 m, 3.2 m, or 2.4 m or less.
pub spec fn has_fair_heights(level: Level) -> Bool {
  every square: Square {
    if level.is_street(square) and level.headroom(square) is some(height) {
      height >= 245 and not (315 <= height < 325) and not (395 <= height < 405)
    }
  }
}

// These are any squares of road in a row, whether or not the file could dance them in time.
pub spec fn leads_to_the_arch(level: Level, road: [Square]) -> Bool {
  road.last() == level.arch
    and (every square in road { level.is_street(square) })
    and every i in 1..road.size { road[i].distance_to(road[i - 1]) == 1 }
}

pub spec fn is_road_home(level: Level, road: [Square]) -> Bool {
  leads_to_the_arch(level, road) and road.first() == level.start.first()
}

spec fn dips_under(wire: Wire, road: [Square]) -> Bool {
  any square in road { wire.height_over(square) is some(height) and height <= 400 }
}

spec fn dips_under_two(level: Level, road: [Square]) -> Bool {
  any i, one in level.wires {
    any j, other in level.wires { i != j and dips_under(one, road) and dips_under(other, road) }
  }
}

pub spec fn dips_under_another(level: Level, road: [Square], spared: Int?) -> Bool {
  any i, wire in level.wires { i != spared and dips_under(wire, road) }
}

// A tall dancer clears each square that's ahead of the last in the file, and the one past the arch.
pub spec fn has_fair_ending(level: Level) -> Bool {
  every road: List<Square> {
    if leads_to_the_arch(level, road) {
      (every i, square in road {
        if i > road.size - level.troupe.size { level.clears(:tall, square) }
      })
        and every way: Direction {
          if road.size >= 2 and road[road.size - 2].toward(way) == level.arch {
            level.clears(:tall, level.arch.toward(way))
          }
        }
    }
  }
}

// So what's promised of every road is true of every dance.
pub proof fn a_finished_dance_took_a_road_home(dance: Procession) {
  require dance.has_arrived()
  claim leads_to_the_arch(dance.level, dance.trail)
  claim is_road_home(dance.level, dance.trail[dance.level.troupe.size - 1..])
}

// Another leader can't make a street unfair, or open a way around its wires.
pub proof fn any_leader_has_a_fair_street(led: Level, usual: Level, leader: Dancer, grade: Grade) {
  require is_led_by(led, usual, leader)
  claim if has_fair_heights(usual) { has_fair_heights(led) }
  claim if has_fair_ending(usual) { has_fair_ending(led) }
  claim if has_to_dip(usual, grade) { has_to_dip(led, grade) }
}

// A road that never dips can't leave a closed set of squares.
pub proof fn keeps_within(
  level: Level,
  road: [Square],
  reached: Set<Square>,
  spared: Int?,
  steps: Int,
) {
  require is_road_home(level, road) and not dips_under_another(level, road, spared)
  require is_closed(level, reached, spared)
  require 0 <= steps < road.size
  claim reached.has(road[steps])

  if steps > 0 {
    keeps_within(level, road, reached, spared, steps - 1)
    prove not dips(level, road[steps], spared)
  }
}

pub spec fn is_barred_without(level: Level, spared: Int?) -> Bool {
  every road: List<Square> {
    if is_road_home(level, road) { dips_under_another(level, road, spared) }
  }
}

// A road dips under some wire, and when that one is spared, it still dips under another.
pub proof fn two_wires_bar_the_way(level: Level) {
  require is_barred_without(level, none)
  require every spared in 0..level.wires.size { is_barred_without(level, spared) }
  claim has_to_dip(level, :grand)

  prove every road: List<Square> {
    if is_road_home(level, road) { dips_under_two(level, road) }
  } by {
    if level.wires.find_where(wire => dips_under(wire, road)) is some(first) {
      prove is_barred_without(level, first)
      prove dips_under_another(level, road, first)
    }
  }
}
