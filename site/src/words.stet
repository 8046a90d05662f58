// What the page says of the dance: the commentary, and the picture's description.
import ./cast
import ./rules/attempt { Attempt }
import ./rules/dancers { Beat, Pose }
import ./rules/grid { Direction, Square }
import ./rules/procession { Procession, Stance }
import ./rules/solver { Hint }
import ./units { meters, steps }

// The answer to something that the player tried, which lasts until the next move.
pub type Notice = refused(Direction) | closed(Direction) | hint(Hint) | new_leader | no_such_street

table doing(pose: Pose) -> Str {
  :tall  => "standing tall"
  :bow   => "bowing"
  :sweep => "sweeping low"
}

// The words under the picture.
pub fn commentary(attempt: Attempt, notice: Notice?, earliest_finish: Beat) -> Text {
  parts = [opening(attempt, notice), reminder(attempt, earliest_finish)]
  parts.filter_map(part => part).join(" ")
}

// The answer to a notice, or else a word on where the file has got to.
fn opening(attempt: Attempt, notice: Notice?) -> Text? {
  if notice is some(it) { return answer(attempt.procession, it) }
  if attempt.procession.has_arrived() { return none }
  if attempt.dropped is none { progress(attempt.procession) } else { "Back at the start." }
}

// A finish or an offer of Undo is always mentioned, whatever else is being said.
fn reminder(attempt: Attempt, earliest_finish: Beat) -> Text? {
  if attempt.procession.has_arrived() { return arrival(attempt.procession.beat(), earliest_finish) }
  dropped = try attempt.dropped
  "Undo will bring back your whole route, to beat {dropped.beat()}."
}

fn answer(procession: Procession, notice: Notice) -> Text {
  match notice {
    :refused(direction) => refusal(procession, direction)
    :closed(direction) => closed_way(procession, direction)
    :hint(:go(direction, steps_left)) =>
      "Go {direction.name}. From here, the arch can be reached in {steps(steps_left)}."
    :hint(:undo(beats)) => "There’s no way through from here. Undo {steps(beats)}."
    :new_leader => "{cast.name(procession.leader())} leads."
    :no_such_street => "There’s no such street."
  }
}

fn arrival(beat: Beat, earliest: Beat) -> Text {
  comparison = if beat == earliest {
    "There’s no quicker way."
  } else {
    "It can be danced in {earliest}."
  }

  "Everyone is through in {beat} beats, and nobody changed a step. {comparison}"
}

fn refusal(procession: Procession, direction: Direction) -> Text {
  reasons = procession.too_tall(direction).map(stance => reason(procession, stance)).join(" ")
  has_other_way =
    Direction.all.any(way => procession.is_open(way) and procession.too_tall(way).is_empty())
  advice = if has_other_way { "Try another way." } else { "Undo, and come to it on another beat." }
  "{reasons} {advice}"
}

fn reason(procession: Procession, stance: Stance) -> Text {
  headroom = procession.level.headroom(stance.square) else panic("only a wire refuses a step")
  "{cast.name(stance.dancer)} would be {doing(stance.pose)} at {meters(stance.pose.height)}, "
    + "where the wire hangs at {meters(headroom)}."
}

fn closed_way(procession: Procession, direction: Direction) -> Text {
  if procession.square_of(0).toward(direction) == procession.square_of(1) {
    return "The file never turns back on itself, but you can undo a step."
  }

  "There’s no street to the {direction.name}."
}

fn progress(procession: Procession) -> Text {
  if procession.beat() == 1 {
    return "Lead them to the flowered arch, a square to a beat. "
      + "Choose an arrow on the road, or use the arrow keys."
  }

  if not Direction.all.any(way => procession.is_open(way)) {
    return "The street ends here. Undo, and take another turning."
  }

  passing = procession.stances()
    .filter(stance => procession.level.headroom(stance.square) is not none)
    .map(stance => "{cast.name(stance.dancer)} passes under the wire, {doing(stance.pose)}.")
  if passing.is_empty() { "The procession dances on." } else { passing.join(" ") }
}

// The picture in words, for someone who can't see it.
pub fn street_description(procession: Procession) -> Text {
  leader = procession.square_of(0)
  if procession.has_arrived() {
    return "A Carnival street. Everyone is through the arch, at {position(leader)}."
  }

  var text = "A Carnival street. The leader is at {position(leader)}, and the arch is at {position(procession.level.arch)}."
  for way in Direction.all.filter(direction => procession.is_open(direction)) {
    wire = procession.level.headroom(leader.toward(way))
        .map(height => ", under a wire at {meters(height)}")
      else ""
    text.add(" The road leads {way.name}{wire}.")
  }

  text
}

fn position(square: Square) -> Text { "column {square.column + 1}, row {square.row + 1}" }
