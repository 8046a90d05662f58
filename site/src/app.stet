import ./plates { plates }
import ./street { Street }
import ./studies { Studies }

view Page() {
  plate = plates[0]

  <main class="plate light">
    <header>
      <h1>"Low Wires, Tall Dancers"</h1>
      <p class="subtitle">"A field guide to the Carnival road"</p>
    </header>
    <section class="scene">
      <hgroup>
        <h2><span class="numeral">"Plate {plate.numeral}. "</span>{plate.title}</h2>
        <p>{plate.note}</p>
      </hgroup>
      <Street level={plate.puzzle.opening.level}/>
    </section>
    <aside><Studies procession={plate.puzzle.opening}/></aside>
  </main>
}
