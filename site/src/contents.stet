import widgets/dialog
import ./art/ground { Ground }
import ./art/projection
import ./art/wiring { Poles, Wires }
import ./folio { Folio, read_number }
import ./game
import ./notebook
import ./plates { Plate, plates }
import ./rules/grades { Grade }
import ./town/streets { last_number }
import ./turning

// The grades may be out of sight below the plates, so the focus starts there once they're next.
live is_past_the_plates =
  turning.folio == Folio.plate(plates.size - 1) and game.procession.has_arrived()

pub view Contents(on.close) {
  fn choose(folio: Folio) {
    turning.turn_to(folio)
    on.close()
  }

  <dialog.Dialog class="leaf contents" aria-label="List of plates" on.close={on.close()}>
    <header>
      <h2>"List of Plates"</h2>
      <button on.click={on.close()}>"Close"</button>
    </header>
    <div class="entries">
      for index, plate in plates {
        <Entry plate={plate} folio={:plate(index)} on.choose={choose(:plate(index))}/>
      }
    </div>
    <h3>"New Streets"</h3>
    <div class="grades">
      for grade in Grade.all { <GradeEntry grade={grade} on.choose={choose(value)}/> }
    </div>
  </dialog.Dialog>
}

view Entry(plate: Plate, folio: Folio, on.choose) {
  is_open = folio == turning.folio
  level = plate.puzzle.opening.level

  <button
    class="plain entry"
    aria-current={if is_open { "page" }}
    autofocus={is_open and not @is_past_the_plates}
    on.click={on.choose()}
  >
    <svg viewBox={projection.view_box(level)} aria-hidden="true">
      <Ground level={level}/>
      <Poles level={level}/>
      <Wires level={level}/>
    </svg>
    <span class="title">"{plate.numeral}. " <i>{plate.title}</i></span>
    <Standing plate={plate} best={notebook.best_beat(folio)}/>
  </button>
}

view Standing(plate: Plate, best: Int?) {
  <span class="standing" class.danced={best is not none}>
    match best {
      none => "Not yet danced"
      some(beat) if beat == plate.puzzle.solution.beat() => "✦ Danced in {beat}, the fewest"
      some(beat) => "Danced in {beat} beats"
    }
  </span>
}

table described(grade: Grade) -> Str {
  :gentle => "Two dancers, and a short way home."
  :lively => "Three dancers, and a longer road."
  :grand  => "Three or four, under two wires or more."
}

view GradeEntry(grade: Grade, on.choose: Folio) {
  var typed = ""
  var is_refused = false
  live unfinished = List
    .filled_by(last_number, i => Folio.street(grade, i + 1))
    .filter(street => notebook.best_beat(street) is none)
  live finished = last_number - @unfinished.size
  live is_open = turning.folio is :street(open, _) and open == grade

  fn open_typed() {
    if read_number(@typed) is some(number) {
      on.choose(:street(grade, number))
    } else {
      @is_refused = true
    }
  }

  <section class="grade {grade.name}" class.open={@is_open} aria-label={grade.title}>
    <h4>{grade.title}</h4>
    <p>{described(grade)}</p>
    <p class="tally" class.danced={@finished > 0}>
      if @finished == 0 { "None finished" } else { "{@finished} finished" }
    </p>
    if @unfinished.first() is some(lowest) {
      <button
        class="offer"
        autofocus={@is_open or (@is_past_the_plates and grade == :gentle)}
        on.click={on.choose(lowest)}
      >
        "Dance {lowest.label()}"
      </button>
    }
    <form on.submit={open_typed()}>
      <input
        inputmode="numeric"
        autocomplete="off"
        placeholder="1 to {last_number}"
        aria-label="{grade.title} number"
        aria-invalid={@is_refused}
        value={edit @typed}
        on.input={@is_refused = false}
      />
      <button aria-label="Open that {grade.title} number">"Open"</button>
    </form>
    <p role="alert">
      if @is_refused { "Choose a number from 1 to {last_number}." }
    </p>
  </section>
}
