import ./cast
import ./rules/attempt { Attempt }
import ./rules/dancers { Beat, Pose }
import ./rules/forecast
import ./rules/grid { Direction, Square }
import ./rules/procession { Procession, Stance }
import ./rules/roads
import ./rules/solver { Hint }
import ./rules/wires

// The answer to something that the player tried, which lasts until the next move.
pub type Notice = refused(Direction) | closed(Direction) | hint(Hint) | new_leader | no_such_street

// No line can break at this space.
pub fn meters(centimeters: Int) -> Text {
  tenths = wires.tenths(centimeters)
  "{tenths / 10}.{tenths % 10}\u{a0}m"
}

expect [360, 325, 297].map(meters) == ["3.6\u{a0}m", "3.3\u{a0}m", "3.0\u{a0}m"]

fn steps(count: Int) -> Text { count.with_noun("step", "steps") }

table doing(pose: Pose) -> Str {
  :tall  => "standing tall"
  :bow   => "bowing"
  :sweep => "sweeping low"
}

// The sentence under the picture.
pub fn commentary(attempt: Attempt, notice: Notice?, earliest_finish: Beat) -> Text {
  procession = attempt.procession
  if procession.has_arrived() {
    verdict = arrival(procession.beat(), earliest_finish)
    return if notice is some(:no_such_street) {
      "{remark(procession, notice)} {verdict}"
    } else {
      verdict
    }
  }

  dropped = attempt.dropped else return remark(procession, notice)
  lead_in = if notice is none { "Back at the start." } else { remark(procession, notice) }
  "{lead_in} Undo will bring back your whole route, to beat {dropped.beat()}."
}

fn remark(procession: Procession, notice: Notice?) -> Text {
  match notice {
    some(:refused(direction)) => refusal(procession, direction)
    some(:closed(direction)) => closed_way(procession, direction)
    some(:hint(:go(direction, steps_left))) =>
      "Go {direction.name}. From here, the arch can be reached in {steps(steps_left)}."
    some(:hint(:undo(beats))) => "There’s no way through from here. Undo {steps(beats)}."
    some(:new_leader) => "{cast.name(procession.leader())} leads."
    some(:no_such_street) => "There’s no such street."
    none => progress(procession)
  }
}

fn arrival(beat: Beat, earliest: Beat) -> Text {
  comparison = if beat == earliest {
    "There’s no quicker way."
  } else {
    "It can be danced in {earliest}."
  }

  "Everyone is through in {beat} beats, and nobody changed a step. {comparison}"
}

fn refusal(procession: Procession, direction: Direction) -> Text {
  reasons = procession.too_tall(direction).map(stance => reason(procession, stance)).join(" ")
  has_other_way =
    Direction.all.any(way => procession.is_open(way) and procession.too_tall(way).is_empty())
  advice = if has_other_way { "Try another way." } else { "Undo, and come to it on another beat." }
  "{reasons} {advice}"
}

fn reason(procession: Procession, stance: Stance) -> Text {
  headroom = procession.level.headroom(stance.square) else panic("only a wire refuses a step")
  "{cast.name(stance.dancer)} would be {doing(stance.pose)} at {meters(stance.pose.height)}, "
    + "where the wire hangs at {meters(headroom)}."
}

fn closed_way(procession: Procession, direction: Direction) -> Text {
  if procession.square_of(0).toward(direction) == procession.square_of(1) {
    return "The file never turns back on itself, but you can undo a step."
  }

  "There’s no street to the {direction.name}."
}

fn progress(procession: Procession) -> Text {
  if procession.beat() == 1 {
    return "Lead them to the flowered arch, a square to a beat. "
      + "Choose an arrow on the road, or use the arrow keys."
  }

  if not Direction.all.any(way => procession.is_open(way)) {
    return "The street ends here. Undo, and take another turning."
  }

  passing = procession.stances()
    .filter(stance => procession.level.headroom(stance.square) is not none)
    .map(stance => "{cast.name(stance.dancer)} passes under the wire, {doing(stance.pose)}.")
  if passing.is_empty() { "The procession dances on." } else { passing.join(" ") }
}

// What the count says of one kind of marked square.
pub data Legend { key needed: Pose, text: Text, names_a_distance: Bool = false }

pub fn legend(procession: Procession, needed: Pose) -> Legend {
  if needed == :tall {
    return Legend { needed, text: "A high wire. Anyone passes, on any beat." }
  }

  needs = "Needs a {needed.name}"
  if forecast.openings(procession, needed).is_empty() {
    return Legend { needed, text: "{needs}, which this file can’t time." }
  }

  if procession.has_arrived() { return Legend { needed, text: "{needs}." } }
  distances = match roads.distances(procession, needed) {
    [] => return Legend { needed, text: "{needs}. No road from here reaches one in time." }
    [only] => steps(only)
    [first, second, ..] => "{first} or {second} steps"
  }

  Legend { needed, text: "{needs}. The timing is right in {distances}.", names_a_distance: true }
}

// The picture in words, for someone who can't see it.
pub fn street_description(procession: Procession) -> Text {
  leader = procession.square_of(0)
  if procession.has_arrived() {
    return "A Carnival street. Everyone is through the arch, at {address(leader)}."
  }

  var text = "A Carnival street. The leader is at {address(leader)}, and the arch is at {address(procession.level.gate)}."
  for way in Direction.all.filter(direction => procession.is_open(direction)) {
    wire = procession.level.headroom(leader.toward(way))
        .map(height => ", under a wire at {meters(height)}")
      else ""
    text.add(" The road leads {way.name}{wire}.")
  }

  text
}

fn address(square: Square) -> Text { "column {square.column + 1}, row {square.row + 1}" }
