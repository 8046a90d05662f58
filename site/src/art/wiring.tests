import test_tabs { css, open_tab, wait }
import ../plates { plates }
import ../playing { drawn_at, lead, open_plate, spot, turn_to }
import ../rules/dancers { Dancer }
import ../rules/grid { Square }
import ../town/stringing { samplers }
import ./figure { studies_of }
import ./projection { mix, point }
import ./tracing { along_path, outline, reach }

// How far a point is below a drawn wire.
fn gap_below(drawn: [Point], at: Point) -> F64 {
  for i in 1..drawn.size {
    share = (at.x - drawn[i - 1].x) / (drawn[i].x - drawn[i - 1].x)
    if 0.0 <= share <= 1.0 { return at.y - mix(drawn[i - 1].y, drawn[i].y, share) }
  }

  panic("the wire doesn't reach that far")
}

fn fits_facing_both_ways(figure: [Point], square: Square, wire: Wire) -> Bool {
  (road, drawn) = (center(square), along_path(curve(wire)))
  figure.all(at => [at.x, -at.x].all(x => gap_below(drawn, point(road.x + x, road.y + at.y)) > 0.0))
}

test "each wire is drawn at its height, and the squares under it are marked" with test_tabs {
  tab = open_tab("/")
  expect tab.texts(css(".crossing.needs-bow")) == ["3.4 m", "3.6 m"]
  expect tab.texts(css(".crossing.needs-tall")) == ["4.4 m"]
  expect tab.attribute(css(".needs-tall .bead"), "cy") == "-108.75"
  expect tab.count(css(`.wire[d="M218.0 -32.0Q180.0 176.0 142.0 184.0"]`)) == 1
  turn_to(tab, "Last Lap")
  expect tab.texts(css(".crossing text")) == ["3.8 m", "4.3 m", "3.6 m"]
}

test "every wire is drawn at the height that the rules give it, over every square" {
  for wire in plates[each(0..plates.size)].puzzle.opening.level.wires {
    for along in 1..wire.span {
      expected = center(wire.square_at(along)).raised(wire.height_at(along))
      expect gap_below(along_path(curve(wire)), expected).abs() < drawn_height(2)
    }
  }
}

test "on every plate, a dancer is drawn under a wire just when they clear it" with test_tabs {
  set_time_limit(120s)
  dancer = each(Dancer.all)
  for pose, figure in studies_of(dancer) {
    for plate in plates {
      level = plate.puzzle.opening.level
      if level.troupe.has(dancer) { expect misdrawn_squares(level, pose, figure) == [] }
    }
  }
}

test "under any new street's wire, a dancer is drawn just when they clear it" with test_tabs {
  set_time_limit(120s)
  for pose, figure in studies_of(each(Dancer.all)) {
    for level in samplers() { expect misdrawn_squares(level, pose, figure) == [] }
  }
}

// A wire that runs across the picture slopes down toward a dancer's wings and crest, so all of them
// have to fit. One that runs into the picture passes in front of the dancer and behind them.
fn misdrawn_squares(level: Level, pose: Pose, figure: [Point]) -> List<Square> {
  across = level.wires.filter(wire => wire.direction.rows == 0)
  level.crossings().filter_map(crossing => {
    square = crossing.square
    overhead = across.filter(wire => wire.height_over(square) is not none)
    fits = reach(figure) < drawn_height(crossing.height)
      and overhead.all(wire => fits_facing_both_ways(figure, square, wire))
    if fits == level.clears(pose, square) { none } else { some(square) }
  })
}

test "in the street, a bow passes just under the wire at 3.3 m on Plate VIII" with test_tabs {
  (name, further) = each(("anselm", ""), ("imani", "e"))
  tab = open_plate("The Long Bow")
  lead(tab, "eeseeenennwwwwnnnees{further}")
  expect drawn_at(tab, name) == spot(5, 2)
  height = reach(outline(tab, ".dancer.{name} > g"))
  expect drawn_height(300) < height < drawn_height(321)
  expect tab.count(css(`[transform="` + spot(5, 2) + `"] > .bead[cy="-82.5"]`)) == 1
}

// Tracing doesn't see the style sheets, so this asks a real browser.
test "on the screen, dancers and wires have the same scale" with test_tabs {
  tab = open_tab("/")
  lead(tab, "eeeeeeenn")
  wait(2s)
  (figure, bead) =
    (tab.bounding_box(css(".dancer.odile .figure")), tab.bounding_box(css(".needs-tall .bead")))
  wire_height = figure.y + figure.height - (bead.y + bead.height / 2.0)
  expect (435.0 * figure.height / wire_height).round() == 400.0
}

test "Odile's crest is already low when it gets to the wire, ahead of her stilts" with test_tabs {
  set_time_limit(120s)
  tab = open_plate("The Four Bridges")
  lead(tab, "nnnnees")
  wait(2s)
  tab.set_frame_rate(100)
  lead(tab, "e")
  wait(170ms)
  bridge = center(Square { column: 3, row: 2 })
  var passing = List<Point>()
  for _ in 0..12 {
    wait(10ms)
    passing += outline(tab, ".dancer.odile").filter(at => (at.x - bridge.x).abs() < 1.0)
  }

  expect drawn_height(300) < reach(passing) + bridge.y < drawn_height(332)
}
