// The rules count only the beat. This films each dance in the parade, and holds every frame up to
// the wires, on each step that those wires would allow.
import test_tabs { BrowserTab, css, wait }
import ../plates { plates }
import ../playing { first_plate_with, lead, letters, open_plate, whole }
import ../rules/dancers { Beat, Dancer }
import ../rules/grid { Direction, Square }
import ../rules/level { Level }
import ../rules/procession { Procession }
import ../rules/wires { Wire, pole_height }
import ../town/stringing { samplers }
import ./choreography { Placement, placements }
import ./projection { Point, center, drawn_height }
import ./tracing { contents, placed }

with test_tabs

const frame = 20ms
const beats_per_frame = 0.044

// A dancer moves less than twice this far in a frame, so nothing slips past a wire unseen.
const wire_reach = 1.5

data Frame { beat: Beat, share: F64, skyline: List<Point> }

// The highest point in each narrow strip of an outline.
fn skyline(points: [Point]) -> List<Point> {
  var highest = Map<Int, Point>()
  for at in points {
    strip = whole(at.x.floor())
    if at.y < (highest.get(strip)?.y else 0.0) { highest[strip] = at }
  }

  highest.values()
}

fn is_showing(tab: BrowserTab, parade: Procession, moment: F64) -> Bool {
  hindmost = placements(parade.level.troupe, parade.trail, moment)[0]
  tab.attribute(css(".dancer.{hindmost.dancer.name}"), "transform")
    == "translate({hindmost.at.text()})"
}

// One cycle of a dancer's wings and body. The legs are lower than any wire.
fn film(dancer: Dancer) -> List<Frame> {
  plate = first_plate_with(dancer)
  tab = open_plate(plate.title, frame_rate: 50)
  lead(tab, letters(plate.puzzle.solution.route()))
  tab.click("Watch again")

  figure = ".dancer.{dancer.name} .figure"
  (wing, body) = (contents(tab, "{figure} > :first-child > g"), contents(tab, "{figure} .torso"))
  var frames = List<Frame>()
  for count in 1..=whole((F64(dancer.cycle().size) / beats_per_frame).floor()) {
    wait(frame)
    var points = placed(tab, "{figure} .torso", body)
    for arm in ["{figure} > :nth-child(1)", "{figure} > :nth-child(2)"] {
      points += placed(tab, arm, placed(tab, "{arm} > g", wing))
    }

    moment = 1.0 + F64(count) * beats_per_frame
    expect is_showing(tab, plate.puzzle.solution, moment)
    frames.push(Frame {
      beat: whole(moment.floor()),
      share: moment - moment.floor(),
      skyline: skyline(points),
    })
  }

  frames
}

// The steps to or from a wire that it would let this dancer take, after this beat.
fn strides(level: Level, dancer: Dancer, beat: Beat) -> List<(Square, Square)> {
  level.tiles.keys()
    .flat_map(from => Direction.all.map(direction => (from, from.toward(direction))))
    .filter(((from, to)) => {
      level.is_street(from)
        and level.is_street(to)
        and (level.headroom(from) is not none or level.headroom(to) is not none)
        and level.clears(dancer.pose_on(beat), from)
        and level.clears(dancer.pose_on(beat + 1), to)
    })
}

// A figure is flat, and stands across the picture. So a wire that runs into the picture goes over
// just one strip of it.
fn touches(wire: Wire, placement: Placement, figure: [Point]) -> Bool {
  (from, to, road) = (center(wire.from), center(wire.to()), placement.at)
  figure.any(at => {
    x = road.x + at.x * placement.facing
    along = if from.y == to.y {
      (x - from.x) / (to.x - from.x)
    } else {
      (road.y - from.y) / (to.y - from.y)
    }

    height = drawn_height(pole_height) - 4.0 * drawn_height(wire.sag) * along * (1.0 - along)
    beneath = from.mixed(to, along)
    -at.y >= height and (beneath.x - x).hypot(beneath.y - road.y) < wire_reach
  })
}

test "between beats, nobody is drawn through a wire" {
  set_time_limit(480s)
  dancer = each(Dancer.all)
  frames = film(dancer)
  var touched = Set<(List<Wire>, Square, Square)>()
  levels = plates.map(plate => plate.puzzle.opening.level).filter(level => level.troupe.has(dancer))
  for level in levels + samplers().map(level => Frozen.of(level)) {
    for beat in 1..=dancer.cycle().size {
      step = frames.filter(shot => shot.beat == beat)
      for (from, to) in strides(level, dancer, beat) {
        if not passes_cleanly(level, dancer, from, to, step) {
          _ = touched.add((level.wires, from, to))
        }
      }
    }
  }

  expect touched == Set()
}

// The dancer may set out facing either way.
fn passes_cleanly(level: Level, dancer: Dancer, from: Square, to: Square, step: [Frame]) -> Bool {
  [Direction.east, :west].all(side => step.all(shot => {
    placement = placements([dancer], [from.toward(side), from, to], 2.0 + shot.share)[0]
    not level.wires.any(wire => touches(wire, placement, shot.skyline))
  }))
}
