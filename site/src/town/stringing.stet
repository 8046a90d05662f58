// Strings wires across the lanes.
import ../rules/dancers { Pose }
import ../rules/grid { Direction, Square }
import ../rules/wires { Wire }
import ./brief { Brief }
import ./dice { Dice }
import ./lanes { Lanes }

// Each of these ways to hang a wire, as a direction, span and sag, prints heights that are plain to
// read, and leaves room for the dancers' costumes.
pub const hangings: List<(Direction, Int, Int)> = [
  (:south, 4, 180), (:south, 4, 200), (:south, 5, 220), (:south, 6, 225), (:south, 7, 225),
  (:south, 7, 280), (:south, 8, 290), (:east, 5, 220), (:east, 6, 225), (:east, 7, 225),
  (:east, 7, 280), (:east, 8, 230), (:east, 8, 290),
]

// A wire, and the road squares under it that are too low to stand tall on, or even to bow on.
pub data Line { wire: Wire, low: List<Square>, slack: List<Square> }

pub fn squares_under(wire: Wire) -> List<Square> {
  List.filled_by(wire.span + 1, along => wire.square_at(along))
}

// The first wire bars every route, as does the second in Grand, and there may be one more.
pub fn string(brief: Brief, lanes: Lanes, edit dice: Dice) -> List<Wire>? {
  choices = dice.shuffled(every_line(lanes))
  var lines = List<Line>()
  for place in 0..barring_wires(brief) + dice.below(2) {
    if choices.first_where(
      line => is_apart(line, lines) and does_its_job(line, place, brief, lanes)
    ) is some(line) {
      lines.push(line)
    } else if place < barring_wires(brief) {
      return none
    }
  }

  lines.map(line => line.wire)
}

// What these wires cross. This is none if the lanes would spoil one of them.
pub fn lines_of(wires: [Wire], brief: Brief, lanes: Lanes) -> List<Line>? {
  var lines = List<Line>()
  for place, wire in wires {
    line = try line_of(wire, lanes)
    if not does_its_job(line, place, brief, lanes) { return none }
    lines.push(line)
  }

  // A ring that's past the last low wire would be no use to anyone.
  ring = lanes.island[0].toward(:north)
  low = lines.flat_map(line => line.low)
  if lanes.plan.steps_between(ring, lanes.gate, closed: low) is none { lines } else { none }
}

fn barring_wires(brief: Brief) -> Int {
  if brief.grade == :grand { 2 } else { 1 }
}

fn does_its_job(line: Line, place: Int, brief: Brief, lanes: Lanes) -> Bool {
  if place == 0 and brief.takes_a_sweep { return bars(lanes, line.slack) }
  place >= barring_wires(brief) or bars(lanes, line.low)
}

fn bars(lanes: Lanes, closed: [Square]) -> Bool {
  not closed.is_empty() and lanes.plan.steps_between(lanes.file[0], lanes.gate, closed) is none
}

fn is_apart(line: Line, others: [Line]) -> Bool {
  taken = others.flat_map(other => squares_under(other.wire))
  squares_under(line.wire).all(square => taken.all(other => square.distance_to(other) >= 2))
}

fn every_line(lanes: Lanes) -> List<Line> {
  var lines = List<Line>()
  for from in lanes.plan.squares() {
    for (direction, span, sag) in hangings {
      if line_of(Wire { from, direction, span, sag }, lanes) is some(line) { lines.push(line) }
    }
  }

  lines
}

// A wire passes over grass, and straight across roads. It's low over at least one of them, and it
// keeps away from the file at both ends of its route.
fn line_of(wire: Wire, lanes: Lanes) -> Line? {
  plan = lanes.plan
  if plan.at(wire.from) is not some(:lawn) or plan.at(wire.to()) is not some(:lawn) { return none }
  var line = Line { wire, low: [], slack: [] }
  for along in 0..=wire.span {
    square = wire.square_at(along)
    if square.distance_to(lanes.gate) < 2 { return none }
    if plan.at(square) is some(:lawn) { continue }
    if not plan.is_road(square)
        or plan.is_road(square.toward(wire.direction))
        or square.distance_to(lanes.gate) < lanes.file.size
        or lanes.file.any(start => square.distance_to(start) < 2) {
      return none
    }

    if wire.height_at(along) <= Pose.tall.height { line.low.push(square) }
    if wire.height_at(along) <= Pose.bow.height { line.slack.push(square) }
  }

  if line.low.is_empty() { none } else { line }
}
