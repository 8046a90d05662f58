import ../plates { plates }
import ./level { Troupe }

fn plate(numeral: Str) -> Puzzle {
  plates.first_where(it => it.numeral == numeral)?.puzzle else panic("there's no such plate")
}

fn grades_of(puzzle: Puzzle) -> List<Grade> { Grade.all.filter(grade => grade.admits(puzzle)) }

test "Plates II, VII and XII would be Gentle, Lively and Grand" {
  (numeral, grade, earliest, unwired) =
    each(("II", Grade.gentle, 18, 10), ("VII", Grade.lively, 25, 17), ("XII", Grade.grand, 48, 18))
  puzzle = plate(numeral)
  expect grades_of(puzzle) == [grade] and puzzle.solution.beat() == earliest
  expect Puzzle.of(Level { ..puzzle.opening.level, wires: [] })?.solution.beat() == unwired
}

test "Plate IV has no grade, since a route gets home under high wire alone" {
  expect grades_of(plate("IV")) == []
  expect not Grade.gentle.bars_every_route(plate("IV").opening.level)
}

test "Plate IX has no grade, since one route dips under only one wire" {
  level = plate("IX").opening.level
  expect grades_of(plate("IX")) == [] and plate("IX").solution.beat() == 37
  expect Grade.lively.bars_every_route(level) and not Grade.grand.bars_every_route(level)
}

// Plate II, with another file, or its wire hung another way.
fn fountain(take troupe: Troupe = [:odile, :kwesi], column: Int = 7, sag: Int = 200) -> Level {
  wire = Wire { from: Square { column, row: 1 }, direction: :south, span: 4, sag }
  Level { ..plate("II").opening.level, troupe, wires: [wire] }
}

test "a height can't read the same as a pose's, or lower than a sweep" {
  unfair = List
    .filled_by(200, i => 220 + i)
    .filter(height => not has_plain_heights(fountain(sag: 560 - height)))
  expect unfair
    == List.filled_by(25, i => 220 + i)
      + List.filled_by(10, i => 315 + i)
      + List.filled_by(10, i => 395 + i)
}

test "no low wire can be ahead of a follower at the end, or beyond the arch" {
  (troupe, unfair) = each<(Troupe, List<Int>)>(
    ([:odile, :kwesi], [10, 11]),
    ([:odile, :kwesi, :teo], [9, 10, 11]),
    ([:odile, :kwesi, :teo, :imani], [8, 9, 10, 11]),
  )
  expect List
      .filled_by(14, column => column)
      .filter(column => not has_clear_arch(fountain(troupe, column)))
    == unfair
}

test "nobody can be in a file twice" {
  expect not Grade.gentle.has_file(fountain([:odile, :odile]))
}

test "a wire that the file meets in time anyway doesn't make a puzzle" {
  expect Puzzle.of(fountain([:odile, :kwesi], column: 3)) is some(easy) and not is_delayed(easy)
}
