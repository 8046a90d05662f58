// A grade and a number seed the dice, and plans are tried until one makes a street of that grade.
import ../rules/grades { Grade }
import ../rules/level { Level }
import ../rules/puzzle { Puzzle }
import ./brief { Brief }
import ./casting
import ./dice { Dice }
import ./lanes
import ./plan { Plan }
import ./stringing

pub const last_number = 999

pub type Number = Int where 1 <= it <= last_number

pub fn lay_out(grade: Grade, number: Number) -> Puzzle {
  var dice = Dice(u32(Int(grade) * 1000 + number))
  brief = Brief(grade, edit dice)
  loop {
    level = propose(brief, edit dice) else continue
    if Puzzle.of(level) is some(puzzle) and grade.admits(puzzle) { return puzzle }
  }
}

fn propose(brief: Brief, edit dice: Dice) -> Level? {
  var roads = try lanes.lay(brief, Plan(brief.columns, brief.rows), 1, edit dice)
  wires = try stringing.string(brief, roads, edit dice)
  has_room = roads.add_back_lanes(
    brief.grade,
    edit dice,
    wider => stringing.lines_of(wires, brief, wider) is not none,
  )
  if not has_room { return none }
  lines = try stringing.lines_of(wires, brief, roads)
  troupe = try casting.cast(brief, roads, lines, edit dice)
  var plan = copy roads.plan
  for line in lines {
    for foot in [line.wire.from, line.wire.to()] { plan.put(foot, :pole) }
  }

  Level(plan.map(roads.file), wires, troupe)
}
