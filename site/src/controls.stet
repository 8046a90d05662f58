import icons { Icon }
import ./double_tap
import ./game
import ./motion
import ./rules/grid { Direction }
import ./turning
import ./words

pub view Controls(on.ask_for_list) {
  <div class="controls">
    <p class="beat">"Beat " <b>"{game.shown_beat}"</b></p>
    <p role="status" class.refused={not game.too_tall.is_empty()}>
      {words.commentary(game.attempt, game.notice, game.earliest_finish)}
    </p>
    <Actions on.ask_for_list={on.ask_for_list()}/>
    <Compass/>
  </div>
}

view Actions(on.ask_for_list) {
  <div class="actions">
    <button disabled={not game.can_undo} on.click={game.undo()}>
      <Icon name={icons.undo_2}/>"Undo"
    </button>
    <button disabled={game.is_at_start} on.click={game.start_over()}>"Start over"</button>
    if game.procession.has_arrived() {
      <button on.click={motion.replay(game.procession)}>"Watch again"</button>
      if turning.folio.turned(1) is some(next) {
        <button class="primary" on.click={turning.turn_to(next)}>"On to {next.label()}"</button>
      } else {
        <button class="primary" on.click={on.ask_for_list()}>"On to the list"</button>
      }
    } else {
      <button on.click={game.ask_for_hint()}>"Hint"</button>
    }
  </div>
}

view Compass() {
  <div class="compass">
    for direction in Direction.all {
      <button
        class={direction.name}
        class.closed={not game.procession.is_open(direction)}
        aria-label="Step {direction.name}"
        data-allow-double-press={if not double_tap.is_guarding_arrows { "" }}
        on.click={game.step(direction)}
      >
        <Icon name={icons.arrow_up}/>
      </button>
    }
  </div>
}
