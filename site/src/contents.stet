import widgets/dialog
import ./art/ground { Ground }
import ./art/projection
import ./art/wiring { Poles, Wires }
import ./game
import ./notebook
import ./plates { Plate, plates }

pub view Contents(on.close) {
  <dialog.Dialog class="leaf contents" aria-label="List of plates" on.close={on.close()}>
    <header>
      <h2>"List of Plates"</h2>
      <button on.click={on.close()}>"Close"</button>
    </header>
    <div class="entries">
      for index, plate in plates {
        <Entry
          plate={plate}
          is_open={index == game.plate_index}
          on.choose={
            game.turn_to(index)
            on.close()
          }
        />
      }
    </div>
  </dialog.Dialog>
}

view Entry(plate: Plate, is_open: Bool, on.choose) {
  level = plate.puzzle.opening.level

  <button
    class="plain entry"
    aria-current={if is_open { "page" }}
    autofocus={is_open}
    on.click={on.choose()}
  >
    <svg viewBox={projection.view_box(level)} aria-hidden="true">
      <Ground level={level}/>
      <Poles level={level}/>
      <Wires level={level}/>
    </svg>
    <span class="title">"{plate.numeral}. " <i>{plate.title}</i></span>
    <Standing plate={plate}/>
  </button>
}

view Standing(plate: Plate) {
  best = notebook.best_beat(plate.numeral)

  <span class="standing" class.danced={best is not none}>
    match best {
      none => "Not yet danced"
      some(beat) if beat == plate.puzzle.solution.beat() => "✦ Danced in {beat}, the fewest"
      some(beat) => "Danced in {beat} beats"
    }
  </span>
}
