import ../rules/dancers { Pose }
import ../rules/level { Level }
import ../rules/wires { Wire, pole_height }
import ./ground { Patch }
import ./projection { Point, center, drawn_height }
import ./room { Area }

// A quadratic curve is a parabola, and it dips half as far as its control point.
fn control_points(wire: Wire) -> (Point, Point, Point) {
  (from, to) = (center(wire.from).raised(pole_height), center(wire.to()).raised(pole_height))
  (from, from.mixed(to, 0.5).raised(-2 * wire.sag), to)
}

fn curve(wire: Wire) -> Text {
  (from, control, to) = control_points(wire)
  "M{from.text()}Q{control.text()} {to.text()}"
}

// A wire takes room as a string of beads would.
pub fn areas_along(wire: Wire) -> List<Area> {
  (from, control, to) = control_points(wire)
  List.filled_by(41, i => {
    share = F64(i) / 40.0
    Area { left: -3, top: -3, right: 3, bottom: 3 }.at(
      from.mixed(control, share).mixed(control.mixed(to, share), share)
    )
  })
}

// A wire is drawn far above the squares that it crosses, so those are marked on the road.
pub view Crossings(level: Level) {
  for i, wire in level.wires key i {
    <path class="wire-shadow" d="M{center(wire.from).text()}L{center(wire.to()).text()}"/>
  }
  for i, crossing in level.crossings() key i {
    <g class="needs-{crossing.pose.name}">
      <Patch class="tint" square={crossing.square}/>
      <path
        class="sign"
        transform="translate({center(crossing.square).text()}) translate(3 -10)"
        d={sign(crossing.pose)}
      />
    </g>
  }
}

// Each depth has a sign as well as a color.
pub table sign(pose: Pose) -> Str {
  :tall  => "M-4 0a4 4 0 1 0 8 0a4 4 0 1 0 -8 0"
  :bow   => "M-7 -3l7 6l7 -6"
  :sweep => "M-7 -6l7 6l7 -6M-7 0l7 6l7 -6"
}

pub view Poles(level: Level) {
  top = -drawn_height(pole_height)

  for square, tile in level.tiles if tile == :pole key "{square.column} {square.row}" {
    <g class="pole" transform="translate({center(square).text()})">
      <ellipse rx="6" ry="2.6"/>
      <path d="M-2.2 0L-1.4 {top}h2.8L2.2 0zM-11 {top + 7.0}h22v2.4h-22z"/>
      <circle cy={top} r="2.6"/>
      for x in [-9, 9] { <circle cx={x} cy={top + 5.0} r="1.9"/> }
    </g>
  }
}

pub view Wires(level: Level) {
  for i, wire in level.wires key i {
    <path class="wire-glint" d={curve(wire)}/>
    <path class="wire" d={curve(wire)}/>
  }
  for i, crossing in level.crossings() key i {
    <g class="needs-{crossing.pose.name}" transform="translate({center(crossing.square).text()})">
      <path class="plumb" d="M0 -16V{-drawn_height(crossing.height)}"/>
      <circle class="bead" cy={-drawn_height(crossing.height)} r="3"/>
    </g>
  }
}
