import ./art/figure { Figure }
import ./art/ground { Ground, Patch }
import ./art/horizon { Horizon }
import ./art/petals { Petals }
import ./art/projection { center }
import ./art/scenery { Scenery }
import ./art/wiring { Crossings, Heights, Poles, Wires }
import ./game
import ./motion
import ./refusal { WouldNotClear }
import ./rules/grid { Direction }
import ./words

pub view Street() {
  live level = game.plate.puzzle.opening.level

  <svg
    class="street"
    viewBox={projection.view_box(@level)}
    role="img"
    aria-label={words.street_description(game.procession)}
  >
    <Horizon columns={@level.columns}/>
    <Ground level={@level}/>
    <Crossings level={@level}/>
    <Trail/>
    if game.procession.has_arrived() { <Petals trail={game.procession.trail}/> }
    <Scenery level={@level}/>
    <Poles level={@level}/>
    <Heights level={@level}/>
    <g
      class="troupe"
      class.waiting={not game.too_tall.is_empty()}
      class.offstage={motion.is_offstage}
    >
      <Dancers/>
    </g>
    <Wires level={@level}/>
    <WouldNotClear level={@level} stances={game.too_tall}/>
    <NextSteps/>
  </svg>
}

view Trail() {
  <polyline
    class="trail"
    points={game.procession.trail.map(square => center(square).text()).join(" ")}
  />
}

view Dancers() {
  for placement in motion.placements {
    <g
      class="dancer {placement.dancer.name}"
      transform="translate({placement.at.text()})"
      opacity={placement.opacity}
    >
      <ellipse class="shadow" rx="19" ry="5"/>
      <g transform="scale({placement.facing} 1)">
        <Figure dancer={placement.dancer} posture={placement.posture}/>
      </g>
    </g>
  }
}

// These are drawn last, so that a dancer never covers one. The compass has a button for each.
view NextSteps() {
  for direction in Direction.all if game.procession.is_open(direction) {
    square = game.procession.square_of(0).toward(direction)
    edge = center(square).mixed(center(game.procession.square_of(0)), 0.38)
    <g
      class="next {direction.name}"
      class.hinted={game.notice is some(:hint(:go(way, _))) and way == direction}
      role="presentation"
      on.click={game.step(direction)}
    >
      <Patch class="target" square={square} size={0.94}/>
      <g transform="translate({edge.text()}) rotate({Int(direction) * 90})">
        <circle r="8.5"/>
        <path d="M0 4v-8M-3.5 -.5l3.5 -3.5l3.5 3.5"/>
      </g>
    </g>
  }
}
