import ../rules/dancers { Pose }
import ../rules/grid { Square }
import ../rules/level { Level }
import ../rules/wires { Wire, pole_height }
import ../units { meters }
import ./ground { Patch }
import ./projection { Point, center, drawn_height, point }
import ./room { Area, settle }

// A street square with a wire over it, and the tallest pose that passes there.
pub data Crossing { square: Square, height: Int, pose: Pose }

pub fn crossings(level: Level) -> List<Crossing> {
  level.tiles.keys().filter(square => level.is_street(square)).filter_map(square => {
    some(Crossing {
      square,
      height: try level.headroom(square),
      pose: try level.tallest_pose(square),
    })
  })
}

// A quadratic curve is a parabola, and it dips half as far as its control point.
fn control_points(wire: Wire) -> (Point, Point, Point) {
  (from, to) = (center(wire.from).raised(pole_height), center(wire.to()).raised(pole_height))
  (from, from.mixed(to, 0.5).raised(-2 * wire.sag), to)
}

fn curve(wire: Wire) -> Text {
  (from, control, to) = control_points(wire)
  "M{from.text()}Q{control.text()} {to.text()}"
}

// A wire takes room as a string of beads would.
fn areas_along(wire: Wire) -> List<Area> {
  (from, control, to) = control_points(wire)
  List.filled_by(41, i => {
    share = F64(i) / 40.0
    Area { left: -3, top: -3, right: 3, bottom: 3 }.at(
      from.mixed(control, share).mixed(control.mixed(to, share), share)
    )
  })
}

// A wire is drawn far above the squares that it crosses, so those are marked on the road.
pub view Crossings(level: Level) {
  for i, wire in level.wires key i {
    <path class="wire-shadow" d="M{center(wire.from).text()}L{center(wire.to()).text()}"/>
  }
  for i, crossing in crossings(level) key i {
    <g class="needs-{crossing.pose.name}">
      <Patch class="tint" square={crossing.square}/>
      <path
        class="sign"
        transform="translate({center(crossing.square).text()}) translate(3 -10)"
        d={sign(crossing.pose)}
      />
    </g>
  }
}

// The room that a height's digits take, in the largest lettering.
const height_area = Area { left: -31, top: -22, right: 31, bottom: 2 }
const square_area = Area { left: -32, top: -27, right: 32, bottom: 27 }

fn height_home(crossing: Crossing) -> Point {
  road = center(crossing.square)
  point(road.x, road.y + 19.0)
}

// Each height is written on its square. If something is in the way there, it goes close by, but
// never under a wire, or on a square that has a height of its own.
fn height_spots(level: Level, in_the_way: [Area]) -> List<Point> {
  marked = crossings(level)
  var taken = marked.map(crossing => square_area.at(center(crossing.square)))
    + level.wires.flat_map(areas_along)
    + in_the_way
  marked.map(height_home).map(home => {
    if height_area.at(home).is_clear_of(in_the_way) { return home }
    nearby = List.filled_by(
      21 * 11,
      i => point(home.x + F64(i % 21 - 10) * 14.0, home.y + F64(i / 21 - 5) * 14.0),
    )
    settle(height_area, home, nearby, edit taken)
  })
}

// A height has a fixed width, so that it keeps to its room in any typeface.
pub view Heights(level: Level, in_the_way: [Area]) {
  spots = height_spots(level, in_the_way)

  for i, crossing in crossings(level) key i {
    <g class="crossing needs-{crossing.pose.name}">
      if spots[i] != height_home(crossing) {
        <path class="pointer" d="M{center(crossing.square).text()}L{spots[i].raised(20).text()}"/>
      }
      <g transform="translate({spots[i].text()})">
        <rect x="-0.97em" y="-0.75em" width="1.94em" height="0.87em" rx="0.2em"/>
        <text x="0.03em" textLength="1.8em" lengthAdjust="spacingAndGlyphs">
          {meters(crossing.height)}
        </text>
      </g>
    </g>
  }
}

// Each depth has a sign as well as a color.
pub table sign(pose: Pose) -> Str {
  :tall  => "M-4 0a4 4 0 1 0 8 0a4 4 0 1 0 -8 0"
  :bow   => "M-7 -3l7 6l7 -6"
  :sweep => "M-7 -6l7 6l7 -6M-7 0l7 6l7 -6"
}

pub view Poles(level: Level) {
  top = -drawn_height(pole_height)

  for square, tile in level.tiles if tile == :pole key "{square.column} {square.row}" {
    <g class="pole" transform="translate({center(square).text()})">
      <ellipse rx="6" ry="2.6"/>
      <path d="M-2.2 0L-1.4 {top}h2.8L2.2 0zM-11 {top + 7.0}h22v2.4h-22z"/>
      <circle cy={top} r="2.6"/>
      for x in [-9, 9] { <circle cx={x} cy={top + 5.0} r="1.9"/> }
    </g>
  }
}

pub view Wires(level: Level) {
  for i, wire in level.wires key i {
    <path class="wire-glint" d={curve(wire)}/>
    <path class="wire" d={curve(wire)}/>
  }
  for i, crossing in crossings(level) key i {
    <g class="needs-{crossing.pose.name}" transform="translate({center(crossing.square).text()})">
      <path class="plumb" d="M0 -16V{-drawn_height(crossing.height)}"/>
      <circle class="bead" cy={-drawn_height(crossing.height)} r="3"/>
    </g>
  }
}
