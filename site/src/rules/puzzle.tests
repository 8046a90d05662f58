import ../plates { plates }
import ../town/streets { lay_out }
import ../town/survey { finishes_by_leader }
import ./grades { Grade }

fn offered(puzzle: Puzzle) -> List<(Dancer, List<Dancer>, Int)> {
  puzzle.by_leader().map((leader, led) => (leader, led.opening.level.troupe, led.solution.beat()))
}

test "on Plate XI, anyone can lead, and the others follow in their usual order" {
  expect offered(plates[10].puzzle) == [
    (:kwesi, [:kwesi, :marisol, :odile], 31),
    (:marisol, [:marisol, :kwesi, :odile], 59),
    (:odile, [:odile, :kwesi, :marisol], 31),
  ]
}

test "nobody leads a file that can't get through, or one that they aren't in" {
  expect plates[0].puzzle.led_by(each(Dancer.kwesi, :marisol, :teo)) is none
}

test "on every plate, just those can lead who have a way through" {
  puzzle = plates[each(0..plates.size)].puzzle
  expect offered(puzzle) == finishes_by_leader(puzzle.opening.level)
}

test "on every new street, just those can lead who have a way through" {
  set_time_limit(900s)
  (grade, with_no_choice) = each((Grade.gentle, 611), (Grade.lively, 615), (Grade.grand, 651))
  var alone = 0
  for number in 1..=999 {
    puzzle = lay_out(grade, number).puzzle
    leaders = offered(puzzle)
    expect leaders == finishes_by_leader(puzzle.opening.level)
    if leaders.size == 1 { alone += 1 }
  }

  expect alone == with_no_choice
}
