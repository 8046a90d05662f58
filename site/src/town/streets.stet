// A grade and a number seed the dice, and plans are tried until one makes a street of that grade.
// Players have routes saved on these streets, so nothing in this folder can change what it lays
// out, even by throwing the dice once more. editions.tests notices if it does.
import ../rules/grades { Grade }
import ../rules/level { Level }
import ../rules/promises { is_of_grade }
import ../rules/puzzle { Puzzle }
import ../scene { Scene }
import ./brief { Brief }
import ./captions
import ./casting
import ./dice { Dice }
import ./lanes
import ./settings
import ./stringing

pub const last_number = 999

pub type Number = Int where 1 <= it <= last_number

// Some briefs can't be met, so one is given up after this many plans.
const patience = 100

// A street can't look at the others in the time that it has to open. So these serials, whose first
// seeds give the same roads as an earlier street's, are listed here and get second ones. So does
// the last, whose first took twice as long as any other to lay out.
const reseeded = [589, 678, 813, 858, 944, 2555, 2606, 2625, 2944]

pub fn lay_out(grade: Grade, number: Number) -> Scene {
  claim is_of_grade(result.puzzle, grade)

  serial = Int(grade) * last_number + number
  var dice = Dice(u32(if reseeded.has(serial) { serial + 10_000 } else { serial }))
  loop {
    brief = Brief(grade, serial, edit dice)
    for _ in 0..patience {
      level = propose(brief, edit dice) else continue
      puzzle = Puzzle.of(level) else continue
      if not grade.admits(puzzle) { continue }
      note = captions.note(brief, puzzle, edit dice)
      return Scene { title: captions.name(brief), note, puzzle }
    }
  }
}

fn propose(brief: Brief, edit dice: Dice) -> Level? {
  var roads = try lanes.lay(brief, edit dice)
  barring = try stringing.string(brief, roads, edit dice)
  has_room = roads.add_back_lanes(
    brief.grade,
    edit dice,
    wider => stringing.lines_of(barring, brief, wider) is not none,
  )
  if not has_room { return none }
  var lines = try stringing.lines_of(barring, brief, roads)
  if not dice.one_in(3) and stringing.another(lines, roads, edit dice) is some(line) {
    lines.push(line)
  }

  troupe = try casting.cast(brief, roads, lines, edit dice)
  wires = lines.map(line => line.wire)
  plan = try settings.furnish(brief, roads, wires, edit dice)
  Level(plan.map(roads.file), wires, troupe)
}
