// Prints each wire's height on the road, and moves it aside when a refusal would hide it.
import ../rules/level { Crossing, Level }
import ../units { meters }
import ./projection { Point, center, point, square_depth, square_width }
import ./room { Area, settle }
import ./wiring { areas_along }

// The room that a height's digits take, in the largest lettering, from the middle of their
// baseline.
const height_area = Area { left: -31, top: -22, right: 31, bottom: 2 }

const square_area = Area {
  left: -square_width / 2.0,
  top: -square_depth / 2.0,
  right: square_width / 2.0,
  bottom: square_depth / 2.0,
}

// A height's baseline is this far down from the middle of its square, which leaves room for the
// sign.
const baseline = 19.0

// A height that has to move tries a grid of spots around its home, about a quarter of a square
// apart. The grid reaches some two squares to each side and one up and down, and street.tests
// checks that this is enough for every refusal on every new street.
const spot_spacing = 14.0
const spots_to_a_side = 10
const spots_up_or_down = 5

fn height_home(crossing: Crossing) -> Point {
  road = center(crossing.square)
  point(road.x, road.y + baseline)
}

// Of two free spots that are as near as each other, a height takes the earlier in this list.
fn spots_around(home: Point) -> List<Point> {
  var spots = List<Point>()
  for down in -spots_up_or_down..=spots_up_or_down {
    for across in -spots_to_a_side..=spots_to_a_side {
      spots.push(point(home.x + F64(across) * spot_spacing, home.y + F64(down) * spot_spacing))
    }
  }

  spots
}

// Each height is written on its square. If something is in the way there, it goes close by, but
// never under a wire, or on a square that has a height of its own.
fn height_spots(level: Level, in_the_way: [Area]) -> List<Point> {
  marked = level.crossings()
  var taken = marked.map(crossing => square_area.at(center(crossing.square)))
    + level.wires.flat_map(areas_along)
    + in_the_way
  marked.map(height_home).map(home => {
    if height_area.at(home).is_clear_of(in_the_way) { return home }
    settle(height_area, home, spots_around(home), edit taken)
  })
}

// A height has a fixed width, so that it keeps to its room in any typeface.
pub view Heights(level: Level, in_the_way: [Area]) {
  spots = height_spots(level, in_the_way)

  for i, crossing in level.crossings() key i {
    <g class="crossing needs-{crossing.pose.name}">
      if spots[i] != height_home(crossing) {
        <path class="pointer" d="M{center(crossing.square).text()}L{spots[i].raised(20).text()}"/>
      }
      <g transform="translate({spots[i].text()})">
        <rect x="-0.97em" y="-0.75em" width="1.94em" height="0.87em" rx="0.2em"/>
        <text x="0.03em" textLength="1.8em" lengthAdjust="spacingAndGlyphs">
          {meters(crossing.height)}
        </text>
      </g>
    </g>
  }
}
