import ./plates { plates }
import ./street { Street }

view Page() {
  <main><Street level={plates[0].puzzle.opening.level}/></main>
}
