// Strings wires across the lanes.
import ../rules/dancers { Pose }
import ../rules/grid { Direction, Square }
import ../rules/wires { Wire }
import ./brief { Brief }
import ./dice { Dice }
import ./lanes { Lanes }

// Each of these ways to hang a wire, as a direction, span and sag, prints heights that are plain to
// read, and leaves room for the dancers' costumes. A steeper one that ran east would touch their
// wings.
const hangings: List<(Direction, Int, Int)> = [
  (:south, 4, 180), (:south, 4, 200), (:south, 5, 220), (:south, 6, 225), (:south, 7, 225),
  (:south, 7, 280), (:south, 8, 290), (:east, 5, 190), (:east, 6, 225), (:east, 7, 225),
  (:east, 8, 230), (:east, 8, 270), (:east, 9, 290),
]

// A wire, and the road squares under it that are too low to stand tall on, or even to bow on.
pub data Line { wire: Wire, low: List<Square>, slack: List<Square> }

pub fn squares_under(wire: Wire) -> List<Square> {
  List.filled_by(wire.span + 1, along => wire.square_at(along))
}

// Finds a wire that bars every route, or in Grand two.
pub fn string(brief: Brief, lanes: Lanes, edit dice: Dice) -> List<Wire>? {
  barring = dice.shuffled(every_line(lanes)).filter(line => bars(lanes, line.low))
  for first in barring {
    if brief.takes_a_sweep and not bars(lanes, first.slack) { continue }
    if brief.grade != :grand { return [first.wire] }
    second = barring.first_where(line => is_apart(line.wire, first.wire)) else continue
    return [first.wire, second.wire]
  }

  none
}

// What those wires cross, once there are more lanes. This is none if one no longer does its job.
pub fn lines_of(wires: [Wire], brief: Brief, lanes: Lanes) -> List<Line>? {
  lines = wires.filter_map(wire => line_of(wire, lanes))
  if lines.size < wires.size or not lines.all(line => bars(lanes, line.low)) { return none }
  if brief.takes_a_sweep and not bars(lanes, lines[0].slack) { return none }

  // A ring that's past the last low wire would be no use to anyone.
  ring = lanes.island[0].toward(:north)
  low = lines.flat_map(line => line.low)
  if lanes.plan.steps_between(ring, lanes.arch, closed: low) is none { lines } else { none }
}

// One more wire, which there may be a way around.
pub fn another(lines: [Line], lanes: Lanes, edit dice: Dice) -> Line? {
  dice.shuffled(every_line(lanes))
    .first_where(line => lines.all(other => is_apart(line.wire, other.wire)))
}

fn bars(lanes: Lanes, closed: [Square]) -> Bool {
  not closed.is_empty() and lanes.plan.steps_between(lanes.file[0], lanes.arch, closed) is none
}

fn is_apart(wire: Wire, other: Wire) -> Bool {
  taken = squares_under(other)
  squares_under(wire).all(square => taken.all(near => square.distance_to(near) >= 2))
}

fn every_line(lanes: Lanes) -> List<Line> {
  var lines = List<Line>()
  for from in lanes.plan.squares().filter(square => has_room_for_pole(square, lanes)) {
    for (direction, span, sag) in hangings {
      if not has_room_for_pole(from.toward(direction, squares: span), lanes) { continue }
      if line_of(Wire { from, direction, span, sag }, lanes) is some(line) { lines.push(line) }
    }
  }

  lines
}

// A wire passes over grass, and straight across roads. It's low over at least one of them, and it
// keeps away from the file at both ends of its route.
fn line_of(wire: Wire, lanes: Lanes) -> Line? {
  plan = lanes.plan
  if plan.is_road(wire.from) or plan.is_road(wire.to()) { return none }

  var line = Line { wire, low: [], slack: [] }
  for along in 0..=wire.span {
    square = wire.square_at(along)
    if square.distance_to(lanes.arch) < 2 { return none }
    if plan.at(square) is some(:lawn) { continue }
    if not plan.is_road(square)
        or plan.is_road(square.toward(wire.direction))
        or square.distance_to(lanes.arch) < lanes.file.size
        or hides(lanes.arch, square)
        or lanes.file.any(start => square.distance_to(start) < 2) {
      return none
    }

    if wire.height_at(along) <= Pose.tall.height { line.low.push(square) }
    if wire.height_at(along) <= Pose.bow.height { line.slack.push(square) }
  }

  if line.low.is_empty() { none } else { line }
}

fn has_room_for_pole(foot: Square, lanes: Lanes) -> Bool {
  lanes.plan.at(foot) is some(:lawn) and not hides(foot, lanes.arch) and not hides(lanes.arch, foot)
}

// A pole or the arch is over two rows tall in the picture.
fn hides(post: Square, square: Square) -> Bool {
  0 <= post.row - square.row <= 2 and -1 <= square.column - post.column <= 0
}
