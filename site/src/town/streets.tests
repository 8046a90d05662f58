import ../plates { plates }
import ../rules/dancers { Dancer }
import ../units { meters }
import ./survey {
  earliest_finish, has_a_way_around, heights, roads_beside, takes_a_sweep, too_low_for, within,
}
import ../rules/grid { Square }

test "the survey gives the known finishes of Plates II, VII and XII, with wires and without" {
  (index, earliest, unwired) = each((1, 18, 10), (6, 25, 17), (11, 48, 18))
  level = plates[index].puzzle.opening.level
  expect earliest_finish(level, level.wires) == earliest and earliest_finish(level, []) == unwired
}

fn expect_in_table(grade: Grade, puzzle: Puzzle) {
  level = puzzle.opening.level
  (dancers, beat) = (level.troupe.size, puzzle.solution.beat())
  expect earliest_finish(level, level.wires) == beat and Set.of(level.troupe).size == dancers
  expect match grade {
    :gentle => dancers == 2 and 14 <= beat <= 22
    :lively => dancers == 3 and 23 <= beat <= 32
    :grand => 3 <= dancers <= 4 and 33 <= beat <= 60
  }
}

fn expect_real_puzzle(grade: Grade, puzzle: Puzzle) {
  level = puzzle.opening.level
  expect earliest_finish(level, []) is some(unwired) and puzzle.solution.beat() >= unwired + 4
  expect not has_a_way_around(too_low_for(400, level.wires), level)
  if grade != :grand { return }
  for wire in level.wires {
    expect not has_a_way_around(too_low_for(400, level.wires.filter(other => other != wire)), level)
  }
}

fn expect_fair(level: Level) {
  // One road leads to the arch, so none lies beyond it.
  [last_step] = roads_beside(level, level.arch) else panic("the arch should end one road")
  beyond = Square {
    column: 2 * level.arch.column - last_step.column,
    row: 2 * level.arch.row - last_step.row,
  }

  still_ahead = within(level.troupe.size - 2, level.arch, level)
  expect too_low_for(400, level.wires).all(low => not still_ahead.has(low) and low != beyond)
  for square, height in heights(level.wires) {
    printed = meters(height)[..3]
    expect not level.is_street(square)
      or (printed > "2.4" and printed != "3.2" and printed != "4.0")
  }
}

test "every number of every grade is a fair puzzle, as its row of the table says" {
  set_time_limit(480s)
  grade = each(Grade.all)
  for number in 1..=999 {
    puzzle = lay_out(grade, number).puzzle
    expect_in_table(grade, puzzle)
    expect_real_puzzle(grade, puzzle)
    expect_fair(puzzle.opening.level)
  }
}

test "the first 30 of each grade have some of everything" {
  grade = each(Grade.all)
  levels = List.filled_by(30, i => lay_out(grade, i + 1).puzzle.opening.level)
  expect Dancer.all.all(dancer => levels.any(level => level.troupe.has(dancer)))
  expect Set.of(levels.flat_map(level => level.wires.map(wire => wire.direction.rows == 0))).size
    == 2
  expect levels.any(level => takes_a_sweep(level))
  expect levels.any(level => level.troupe.size == 4) == (grade == :grand)
}
