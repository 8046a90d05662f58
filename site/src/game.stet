// The dance on whichever plate or street is open, and the moves that a player can make in it.
import ./double_tap
import ./motion
import ./notebook
import ./plates { plates }
import ./rules/attempt { Attempt }
import ./rules/dancers { Dancer }
import ./rules/grid { Direction }
import ./rules/procession { Procession }
import ./rules/solver
import ./turning
import ./words { Notice }

pub var attempt = Attempt(plates[0].puzzle.opening)
pub var notice: Notice? = none

live puzzles = turning.scene.puzzle.by_leader()
pub live usual_leader = turning.scene.puzzle.opening.leader()
pub live procession = @attempt.procession

pub live earliest_finish = @puzzles.get(@procession.leader())?.solution.beat()
  else panic("only a file that has been solved is offered")

pub live is_at_start = @procession.beat() == 1
pub live can_undo = not @is_at_start or @attempt.dropped is not none

// The dances go on while the file follows its leader through the arch, but those beats don't count.
pub live danced_beat = motion.parade_beat else @procession.beat()
pub live shown_beat = min(@danced_beat, @procession.beat())

// While a refused step is being shown, these are its way and the dancers who wouldn't have cleared.
pub live refused_way = if @notice is some(:refused(direction)) { some(direction) } else { none }
pub live too_tall = if @refused_way is some(way) { @procession.too_tall(way) } else { [] }

pub fn step(direction: Direction) {
  double_tap.free_arrows()
  if @procession.has_arrived() { return }
  if @attempt.step(direction) {
    save_and_show_move()
  } else {
    @notice = if @procession.is_open(direction) { :refused(direction) } else { :closed(direction) }
  }
}

pub fn undo() {
  if not @can_undo { return }
  double_tap.free_arrows()
  was_dropped = @attempt.dropped is not none
  @attempt.undo()
  save_and_show_move()

  // A route that has come back is shown as it was left, with no parade if it's finished.
  if was_dropped { motion.jump_to(@procession) }
}

pub fn start_over() {
  if @is_at_start { return }
  double_tap.free_arrows()
  @attempt.start_over()
  save_and_show_move()
}

pub fn can_lead(dancer: Dancer) -> Bool { @puzzles.has(dancer) }

pub fn let_lead(dancer: Dancer) {
  if not @attempt.change_leader(@puzzles.get(dancer) else return) { return }
  save()
  @notice = :new_leader
  motion.jump_to(@procession)
}

pub fn ask_for_hint() {
  if solver.hint(@procession) is some(hint) { @notice = :hint(hint) }
}

pub fn report_no_such_street() { @notice = :no_such_street }

fn save_and_show_move() {
  @notice = none
  save()
  motion.walk(@procession)
}

fn save() { notebook.record(turning.folio, @procession, @usual_leader) }

pub fn take_up_saved_route() {
  var saved = saved_opening()
  saved.follow(notebook.route(turning.folio))
  @attempt = Attempt(saved)
  @notice = none
  motion.jump_to(@procession)
}

pub fn is_as_saved() -> Bool {
  saved_opening().leader() == @procession.leader()
    and notebook.route(turning.folio) == @procession.route()
}

// A save may name no leader, or one who can't lead here. Then it's the usual one.
fn saved_opening() -> Procession {
  leader = notebook.leader(turning.folio) else return turning.scene.puzzle.opening
  @puzzles.get(leader)?.opening else turning.scene.puzzle.opening
}
