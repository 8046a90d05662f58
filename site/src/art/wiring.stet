import ../rules/dancers { Pose }
import ../rules/grid { Square }
import ../rules/level { Level }
import ../rules/wires { Wire, pole_height }
import ../words
import ./ground { Patch }
import ./projection { center, drawn_height }

// A street square with a wire over it, and the tallest pose that passes there.
pub data Crossing { square: Square, height: Int, pose: Pose }

pub fn crossings(level: Level) -> List<Crossing> {
  level.tiles.keys().filter(square => level.is_street(square)).filter_map(square => {
    some(Crossing {
      square,
      height: try level.headroom(square),
      pose: try level.tallest_pose(square),
    })
  })
}

// A quadratic curve is a parabola, and it dips half as far as its control point.
fn curve(wire: Wire) -> Text {
  (from, to) = (center(wire.from).raised(pole_height), center(wire.to()).raised(pole_height))
  "M{from.text()}Q{from.mixed(to, 0.5).raised(-2 * wire.sag).text()} {to.text()}"
}

// A wire is drawn far above the squares that it crosses, so those are marked on the road.
pub view Crossings(level: Level) {
  for i, wire in level.wires key i {
    <path class="wire-shadow" d="M{center(wire.from).text()}L{center(wire.to()).text()}"/>
  }
  for i, crossing in crossings(level) key i {
    <g class="needs-{crossing.pose.name}">
      <Patch class="tint" square={crossing.square}/>
      <path
        class="sign"
        transform="translate({center(crossing.square).text()}) translate(3 -10)"
        d={sign(crossing.pose)}
      />
    </g>
  }
}

// A height has a fixed width, so that it stays on its square in any typeface.
pub view Heights(level: Level) {
  for i, crossing in crossings(level) key i {
    <g
      class="crossing needs-{crossing.pose.name}"
      transform="translate({center(crossing.square).text()}) translate(-4 19)"
    >
      <rect x="-0.97em" y="-0.75em" width="1.94em" height="0.87em" rx="0.2em"/>
      <text textLength="1.82em" lengthAdjust="spacingAndGlyphs">
        {words.meters(crossing.height)}
      </text>
    </g>
  }
}

// Each depth has a sign as well as a color.
pub table sign(pose: Pose) -> Str {
  :tall  => "M-4 0a4 4 0 1 0 8 0a4 4 0 1 0 -8 0"
  :bow   => "M-7 -3l7 6l7 -6"
  :sweep => "M-7 -6l7 6l7 -6M-7 0l7 6l7 -6"
}

pub view Poles(level: Level) {
  top = -drawn_height(pole_height)

  for square, tile in level.tiles if tile == :pole key "{square.column} {square.row}" {
    <g class="pole" transform="translate({center(square).text()})">
      <ellipse rx="6" ry="2.6"/>
      <path d="M-2.2 0L-1.4 {top}h2.8L2.2 0zM-11 {top + 7.0}h22v2.4h-22z"/>
      <circle cy={top} r="2.6"/>
      for x in [-9, 9] { <circle cx={x} cy={top + 5.0} r="1.9"/> }
    </g>
  }
}

pub view Wires(level: Level) {
  for i, wire in level.wires key i {
    <path class="wire-glint" d={curve(wire)}/>
    <path class="wire" d={curve(wire)}/>
  }
  for i, crossing in crossings(level) key i {
    <g class="needs-{crossing.pose.name}" transform="translate({center(crossing.square).text()})">
      <path class="plumb" d="M0 -16V{-drawn_height(crossing.height)}"/>
      <circle class="bead" cy={-drawn_height(crossing.height)} r="3"/>
    </g>
  }
}
