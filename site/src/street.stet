import ./art/ground { Ground }
import ./art/projection
import ./art/scenery { Scenery }
import ./art/wiring { Crossings, Poles, Wires }
import ./rules/level { Level }

pub view Street(level: Level) {
  <svg class="street" viewBox={projection.view_box(level)} role="img" aria-label="The street">
    <Ground level={level}/>
    <Crossings level={level}/>
    <Scenery level={level}/>
    <Poles level={level}/>
    <Wires level={level}/>
  </svg>
}
