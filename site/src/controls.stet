import icons { Icon }
import ./game
import ./rules/grid { Direction }
import ./words

pub view Controls() {
  live is_at_start = game.procession.beat() == 1

  <div class="controls">
    <p class="beat">"Beat " <b>"{game.procession.beat()}"</b></p>
    <p role="status" class.refused={not game.too_tall.is_empty()}>
      {words.commentary(game.procession, game.notice)}
    </p>
    <div class="actions">
      <button disabled={@is_at_start} on.click={game.undo()}>
        <Icon name={icons.undo_2}/>"Undo"
      </button>
      <button disabled={@is_at_start} on.click={game.start_over()}>"Start over"</button>
      <button on.click={game.ask_for_hint()}>"Hint"</button>
    </div>
    <Compass/>
  </div>
}

view Compass() {
  <div class="compass">
    for direction in Direction.all {
      <button
        class={direction.name}
        class.closed={not game.procession.is_open(direction)}
        aria-label="Step {direction.name}"
        on.click={game.step(direction)}
      >
        <Icon name={icons.arrow_up}/>
      </button>
    }
  </div>
}
