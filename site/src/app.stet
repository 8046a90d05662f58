import ./controls { Controls }
import ./count { Count }
import ./game
import ./keys
import ./street { Street }
import ./studies { Studies }

view Page() {
  <main class="plate light" on.keydown={keys.press(event)}>
    <header>
      <h1>"Low Wires, Tall Dancers"</h1>
      <p class="subtitle">"A field guide to the Carnival road"</p>
    </header>
    <section class="scene">
      <hgroup>
        <h2><span class="numeral">"Plate {game.plate.numeral}. "</span>{game.plate.title}</h2>
        <p>{game.plate.note}</p>
      </hgroup>
      <Street/>
      <Controls/>
    </section>
    <aside>
      <Studies/>
      <Count procession={game.procession}/>
    </aside>
  </main>
}
