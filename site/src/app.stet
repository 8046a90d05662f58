import icons { Icon }
import ./band
import ./contents { Contents }
import ./controls { Controls }
import ./count { Count }
import ./double_tap
import ./game
import ./keys
import ./other_tabs  // Its task starts with the page.
import ./preface { Preface }
import ./street { Street }
import ./studies { Studies }
import ./turning

var shows_contents = false

view Page() {
  <main class="plate light" on.keydown={keys.press(event)}>
    <header>
      <h1>"Low Wires, Tall Dancers"</h1>
      <p class="subtitle">"A field guide to the Carnival road"</p>
      <Navigation/>
    </header>
    <section class="scene">
      <div class="picture">
        <hgroup>
          <h2><span class="numeral">"{turning.folio.label()}. "</span>{turning.scene.title}</h2>
          <p>{turning.scene.note}</p>
        </hgroup>
        <Street/>
      </div>
      <Controls on.ask_for_list={@shows_contents = true}/>
    </section>
    <aside>
      <Studies/>
      <Count procession={game.procession}/>
    </aside>
  </main>
}

view Navigation() {
  var shows_preface = false

  task guard_arrows_behind_dialogs {
    run while @shows_preface or @shows_contents

    double_tap.guard_arrows()
  }

  <nav>
    <button class="ghost" on.click={@shows_preface = true}>"How to play"</button>
    <button
      class="ghost icon"
      aria-label="Previous plate"
      disabled={turning.folio.turned(-1) is none}
      on.click={turning.turn_to(turning.folio.turned(-1) else return)}
    >
      <Icon name={icons.chevron_left}/>
    </button>
    <button class="ghost" on.click={@shows_contents = true}>"All plates"</button>
    <button
      class="ghost icon"
      aria-label="Next plate"
      disabled={turning.folio.turned(1) is none}
      on.click={turning.turn_to(turning.folio.turned(1) else return)}
    >
      <Icon name={icons.chevron_right}/>
    </button>
    <button
      class="ghost icon"
      aria-label="Steel pan"
      title="Steel pan"
      aria-pressed={band.is_playing}
      on.click={band.toggle()}
    >
      <Icon name={if band.is_playing { icons.volume_2 } else { icons.volume_x }}/>
    </button>
  </nav>
  if @shows_preface { <Preface on.close={@shows_preface = false}/> }
  if @shows_contents { <Contents on.close={@shows_contents = false}/> }
}
