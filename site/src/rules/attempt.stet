import ./grid { Direction }
import ./procession { Procession, can_step }
import ./puzzle { Puzzle }

// A player's procession, and the one that starting over dropped, for as long as it can come back.
pub type Attempt { pub readonly procession: Procession, pub readonly dropped: Procession? }
  // Bringing a route back never costs a step, or changes the plate.
  claim if @dropped is some(dropped) {
    @procession.beat() == 1 and dropped.beat() > 1 and identical(dropped.level, @procession.level)
  }

pub fn Attempt.new(take procession: Procession) -> Attempt {
  claim identical(result.procession, procession) and result.dropped is none

  Attempt { procession, dropped: none }
}

pub fn Attempt.step(edit self, direction: Direction) -> Bool {
  claim result == can_step(old @procession, direction)
  claim identical(@procession.level, old @procession.level)
  claim if result { @dropped is none } else { identical(self, old self) }
  claim if result {
    @procession.trail == old @procession.trail + [old @procession.square_of(0).toward(direction)]
  }

  if not @procession.step(direction) { return false }
  @dropped = none
  true
}

pub fn Attempt.start_over(edit self) {
  claim @procession.beat() == 1 and identical(@procession.level, old @procession.level)
  claim if old @procession.beat() == 1 { identical(self, old self) }

  if @procession.beat() == 1 { return }
  @dropped = @procession
  @procession.rewind()
}

// Brings back the dropped route if there is one, and otherwise takes back a step.
pub fn Attempt.undo(edit self) {
  claim @dropped is none and identical(@procession.level, old @procession.level)
  claim if old @dropped is none {
    @procession.beat() == max(1, old @procession.beat() - 1)
      and @procession.trail == (old @procession.trail)[..@procession.trail.size]
  }

  if @dropped.take() is some(dropped) { @procession = dropped } else { @procession.undo() }
}

// Lines up for the same street behind another leader, unless a step has been taken.
pub fn Attempt.change_leader(edit self, puzzle: Puzzle) -> Bool {
  claim result
    == (old @procession.beat() == 1 and puzzle.opening.leader() != old @procession.leader())
  claim if not result { identical(self, old self) }
  claim if result {
    identical(@procession, puzzle.opening) and @procession.beat() == 1 and @dropped is none
  }

  if @procession.beat() > 1 or puzzle.opening.leader() == @procession.leader() { return false }
  self = Attempt(puzzle.opening)
  true
}

pub proof fn starting_over_can_be_undone(before: Attempt) {
  require before.procession.beat() > 1
  claim identical(after_start_over_and_undo(before), before)
}

spec fn after_start_over_and_undo(before: Attempt) -> Attempt {
  var attempt = before
  attempt.start_over()
  attempt.undo()
  attempt
}
