// Lays out the roads: one lane from the start to the arch, a ring on it, and some back lanes.
import ../rules/grades { Grade }
import ../rules/grid { Direction, Square }
import ./brief { Brief }
import ./dice { Dice }
import ./plan { Plan }

// The file is listed from its leader back, and the ring goes around its `island`.
pub data Lanes { plan: Plan, file: List<Square>, arch: Square, island: List<Square> }

// A lane that doesn't fit is tried again this many times, before the whole plan is given up.
const tries = 80

// The shortest way home, in steps, whatever the wires say.
table way_home(grade: Grade) -> (Int, Int) {
  :gentle => (9, 16)
  :lively => (13, 22)
  :grand  => (15, 30)
}

table back_lanes(grade: Grade) -> (Int, Int) {
  :gentle => (1, 2)
  :lively => (2, 3)
  :grand  => (2, 4)
}

// Lays the main lane and the ring.
pub fn lay(brief: Brief, edit dice: Dice) -> Lanes? {
  var plan = Plan(brief.columns, brief.rows)
  main = try main_lane(edit plan, brief, edit dice)
  (file, arch) = (main[..brief.dancers].reversed(), main[main.size - 1])
  plan.put(arch, :arch)
  island = try ring(edit plan, brief.setting.island.width, edit dice)
  Lanes { plan, file, arch, island }
}

// The file comes straight in from its side, with a square to spare.
fn main_lane(edit plan: Plan, brief: Brief, edit dice: Dice) -> List<Square>? {
  (least, most) = way_home(brief.grade)
  doors = plan.squares().filter(square => is_door(plan, square, brief.start_side))
  for _ in 0..tries {
    (door, inward) = (dice.pick(doors), brief.start_side.opposite())
    straight = brief.dancers + dice.below(2)
    lane = [door] + wander(plan, door, inward, straight, brief.arch_side, edit dice)
    if least <= lane.size - brief.dancers <= most
        and is_door(plan, lane[lane.size - 1], brief.arch_side)
        and plan.pave(lane) {
      return lane
    }
  }

  none
}

// A door keeps away from the corners, where the picture has no room for a dancer who's leaving.
fn is_door(plan: Plan, square: Square, side: Direction) -> Bool {
  plan.inset(square, side) == 0
    and plan.inset(square, side.right()) >= 2
    and plan.inset(square, side.left()) >= 2
}

// Winds on from a square until it meets a road or itself, is cornered, or goes out by the exit.
fn wander(
  plan: Plan,
  from: Square,
  heading: Direction,
  straight: Int,
  exit: Direction?,
  edit dice: Dice,
) -> List<Square> {
  var lane = List<Square>(), at = from, way = heading, run = straight
  loop {
    if run == 0 or not is_open(plan, at.toward(way), way == exit) {
      turns = [way.left(), way.right()].filter(turn => is_open(plan, at.toward(turn), turn == exit))
      if turns.is_empty() { return lane }
      way = dice.pick(turns)
      run = dice.pick([1, 2, 2, 3, 3, 4, 4])
    }

    at = at.toward(way)
    run -= 1
    if lane.has(at) { return lane }
    lane.push(at)
    if plan.is_road(at) or not plan.is_inside(at) { return lane }
  }
}

fn is_open(plan: Plan, square: Square, can_leave: Bool) -> Bool {
  plan.at(square) is some(:lawn | :street) and (can_leave or plan.is_inside(square))
}

// Returns the squares that the ring goes around. They hold a fountain until the scenery is chosen.
fn ring(edit plan: Plan, width: Int, edit dice: Dice) -> List<Square>? {
  for corner in dice.shuffled(plan.squares()) {
    block = List.filled_by(3 * (width + 2), i => Square {
      column: corner.column + i / 3,
      row: corner.row + i % 3,
    })

    island = List.filled_by(width, i => corner.toward(:south).toward(:east, squares: i + 1))
    if block.all(square => plan.is_inside(square))
        and island.all(square => plan.at(square) is some(:lawn))
        and block.any(square => plan.is_road(square))
        and plan.pave(block.filter(square => not island.has(square))) {
      for square in island { plan.put(square, :fountain) }

      return island
    }
  }

  none
}

// A back lane leaves one road and joins another, so it gives the file another way around. Returns
// false if there isn't room for enough of them.
pub fn Lanes.add_back_lanes(
  edit self,
  grade: Grade,
  edit dice: Dice,
  is_allowed: fn(Lanes) -> Bool,
) -> Bool {
  (least, most) = back_lanes(grade)
  roads = @plan.squares().filter(square => @plan.is_road(square) and @plan.is_inside(square))
  var added = 0
  for _ in 0..most * tries {
    (from, way, straight) = (dice.pick(roads), dice.pick(Direction.all), dice.between(2, 4))
    lane = wander(@plan, from, way, straight, none, edit dice)
    if lane.size < 4 or not @plan.is_road(lane[lane.size - 1]) { continue }
    var wider = self
    if wider.plan.pave(lane) and wider.shortest_way() >= way_home(grade).0 and is_allowed(wider) {
      self = wider
      added += 1
      if added == most { break }
    }
  }

  added >= least
}

// No route takes fewer steps than this.
pub fn Lanes.shortest_way(self) -> Int {
  @plan.steps_between(@file[0], @arch) else panic("the main lane leads to the arch")
}
