import ./art/figure { Figure }
import ./art/ground { Ground, Patch }
import ./art/heights { Heights }
import ./art/horizon { Horizon }
import ./art/petals { Petals }
import ./art/projection { Point, center }
import ./art/room { Area }
import ./art/scenery { Scenery }
import ./art/wiring { Crossings, Poles, Wires }
import ./double_tap
import ./game
import ./motion
import ./refusal { WouldNotClear, area_of }
import ./rules/grid { Direction }
import ./rules/procession { Procession }
import ./turning
import ./words

const arrow_area = Area { left: -8.5, top: -8.5, right: 8.5, bottom: 8.5 }

// A way that has just been refused has no arrow.
live arrows = Direction.all.filter(way => game.procession.is_open(way) and game.refused_way != way)

// During a refusal, the heights move out from under the dancers and the arrows.
live in_the_way = if game.refused_way is none { [] } else { areas_of(game.procession, @arrows) }

pub fn areas_of(procession: Procession, ways: [Direction]) -> List<Area> {
  procession.stances().map(area_of) + ways.map(way => arrow_area.at(arrow_spot(procession, way)))
}

fn arrow_spot(procession: Procession, direction: Direction) -> Point {
  leader = procession.square_of(0)
  center(leader.toward(direction)).mixed(center(leader), 0.38)
}

pub view Street() {
  live level = turning.scene.puzzle.opening.level

  <svg
    class="street"
    viewBox={projection.view_box(@level)}
    role="img"
    aria-label={words.street_description(game.procession)}
  >
    <Horizon columns={@level.columns}/>
    <Ground level={@level}/>
    <Crossings level={@level}/>
    <Trail/>
    if game.procession.has_arrived() { <Petals trail={game.procession.trail}/> }
    <Scenery level={@level}/>
    <Poles level={@level}/>
    if game.refused_way is some(way) {
      <WouldNotClear procession={game.procession} direction={way}/>
    }
    <Heights level={@level} in_the_way={@in_the_way}/>
    <g class="troupe" class.offstage={motion.is_offstage}><Dancers/></g>
    <Wires level={@level}/>
    <NextSteps/>
  </svg>
}

view Trail() {
  <polyline
    class="trail"
    points={game.procession.trail.map(square => center(square).text()).join(" ")}
  />
}

view Dancers() {
  for placement in motion.placements {
    <g
      class="dancer {placement.dancer.name}"
      transform="translate({placement.at.text()})"
      opacity={placement.opacity}
    >
      <ellipse class="shadow" rx="19" ry="5"/>
      <g transform="scale({placement.facing} 1)">
        <Figure dancer={placement.dancer} posture={placement.posture}/>
      </g>
    </g>
  }
}

// These are drawn last, so that a dancer never covers one. The compass has a button for each.
view NextSteps() {
  for direction in Direction.all if game.procession.is_open(direction) {
    square = game.procession.square_of(0).toward(direction)
    edge = arrow_spot(game.procession, direction)
    <g
      class="next {direction.name}"
      class.hinted={game.notice is some(:hint(:go(way, _))) and way == direction}
      role="presentation"
      data-allow-double-press={if not double_tap.is_guarding_arrows { "" }}
      on.click={game.step(direction)}
    >
      <Patch class="target" square={square} size={0.94}/>
      if @arrows.has(direction) {
        <g transform="translate({edge.text()}) rotate({Int(direction) * 90})">
          <circle r="8.5"/>
          <path d="M0 4v-8M-3.5 -.5l3.5 -3.5l3.5 3.5"/>
        </g>
      }
    </g>
  }
}
