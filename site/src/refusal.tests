import test_tabs { BoundingBox, BrowserTab, css, open_tab, wait }
import ./folio { Folio }
import ./plates { plates }
import ./playing {
  beat, drawn_at, lead, letters, open_plate, pose_of, spot, status, store_save, stored_save,
}
import ./rules/dancers { Dancer, Pose }
import ./rules/grades { Grade }
import ./rules/grid { Direction, Square }
import ./rules/procession { Procession }
import ./rules/solver { Situation, situation }

with test_tabs

// Leads the file along a route, and then tries a step that has to leave everything as it was.
fn refused(title: Str, route: Str, attempt: Str) -> BrowserTab {
  tab = open_plate(title)
  lead(tab, route)
  (before, saved) = (resting_file(tab), stored_save(tab))
  lead(tab, attempt)
  expect beat(tab) == route.size + 1
  expect resting_file(tab) == before and stored_save(tab) == saved
  tab
}

fn resting_file(tab: BrowserTab) -> List<(Text?, Pose?)> {
  wait(2s)
  List.filled_by(tab.count(css(".study")), i => {
    dancer = ".troupe > :nth-child({i + 1})"
    (tab.attribute(css(dancer), "transform"), pose_of(tab, dancer))
  })
}

// The pose in which a dancer is sketched, and the height of the line across them.
fn sketch_of(tab: BrowserTab, name: Str) -> (Pose?, Text?) {
  sketch = ".sketch:has(.wears-{name.lower_ascii()})"
  expect tab.texts(css(sketch)) == [name]
  (pose_of(tab, sketch), tab.attribute(css("{sketch} .limit"), "d"))
}

fn line_at(centimeters: F64) -> Text { "M-40 {-centimeters / 4.0}h80" }

// These dancers, and no others, are sketched in the street and marked in the margin.
fn expect_blamed(tab: BrowserTab, names: List<Text>) {
  expect tab.texts(css(".sketch")).sorted() == names.sorted()
  expect tab.count(css(".too-tall")) == names.size
  for name in names { expect tab.has_text(css(".too-tall h3"), name) }
}

test "a refused step says who wouldn't clear, and nobody moves" {
  tab = open_tab("/")
  lead(tab, "eeeeennn")
  expect status(tab)
    == "Odile would be standing tall at 4.0 m, where the wire hangs at 3.4 m. "
      + "Undo, and come to it on another beat."
  expect beat(tab) == 7 and drawn_at(tab, "odile") == spot(7, 3)
}

test "a refused step is sketched until the next move" {
  tab = open_tab("/")
  lead(tab, "eeeeenn")
  expect tab.texts(css(".sketch")) == ["Odile"]
  expect tab.attribute(css(".sketch .limit"), "d") == "M-40 -83.75h80"
  expect tab.texts(css(".too-tall h3")) == ["1. Odile, as the Scarlet Ibis"]
  tab.click("Undo")
  expect tab.count(css(".sketch")) == 0 and tab.count(css(".too-tall")) == 0
}

test "a follower who wouldn't clear is the one who's shown" {
  tab = open_plate("Slack Wire Street")
  lead(tab, "eneenn")
  expect status(tab)
    == "Marisol would be standing tall at 4.0 m, where the wire hangs at 2.9 m. Try another way."

  // Marisol now sweeps under a wire on beat 20, but Imani is tall on beat 21.
  lead(tab, "sseennwwsseennnn")
  expect tab.texts(css(".sketch")) == ["Imani"]
  expect status(tab)
    == "Imani would be standing tall at 4.0 m, where the wire hangs at 2.9 m. "
      + "Undo, and come to it on another beat."
}

test "the last of four is blamed alone, far behind the leader" {
  tab = refused("Last Lap", "neesswwnneesswwnneesswwnneeseen", "n")
  expect_blamed(tab, ["Marisol"])
  expect sketch_of(tab, "Marisol") == (Pose.tall, line_at(360))
  expect status(tab)
    == "Marisol would be standing tall at 4.0 m, where the wire hangs at 3.6 m. "
      + "Undo, and come to it on another beat."
}

test "a bow is too tall for a slack wire, and is sketched as a bow" {
  tab = refused("The Four Bridges", "neennnwwsssee", "e")
  expect_blamed(tab, ["Odile"])
  expect sketch_of(tab, "Odile") == (Pose.bow, line_at(286))
  expect status(tab)
    == "Odile would be bowing at 3.2 m, where the wire hangs at 2.9 m. Try another way."
  expect tab.texts(css(".crossing.needs-sweep")) == ["2.9 m"]
  lead(tab, "n")
  expect_blamed(tab, [])
}

test "two dancers are blamed at once, each for their own wire, but not the one between them" {
  tab = refused("Three Lines Low", "neennneeneswws", "s")
  expect_blamed(tab, ["Imani", "Marisol"])
  expect sketch_of(tab, "Imani") == (Pose.bow, line_at(286))
  expect sketch_of(tab, "Marisol") == (Pose.tall, line_at(332))
  expect status(tab)
    == "Imani would be bowing at 3.2 m, where the wire hangs at 2.9 m. "
      + "Marisol would be standing tall at 4.0 m, where the wire hangs at 3.3 m. "
      + "Undo, and come to it on another beat."
}

test "a second refusal replaces the first" {
  tab = refused("Three Lines Low", "nnnnneeses", "s")
  expect_blamed(tab, ["Imani", "Anselm", "Marisol"])
  lead(tab, "w")
  expect_blamed(tab, ["Anselm", "Marisol"])

  // Straight back isn't a step, so it's nobody's fault.
  lead(tab, "n")
  expect_blamed(tab, [])
  expect beat(tab) == 11
}

test "when three in a row are blamed, each is named, with a line to where they stand" {
  tab = refused("Three Lines Low", "nnnnneeses", "s")
  expect tab.texts(css(".sketch")) == ["Marisol", "Imani", "Anselm"]

  // The lines end three quarters of the way up a tall dancer, and two who are sweeping.
  for (name, chest) in [
    ("marisol", "90.0 33.0"), ("imani", "135.0 117.0"), ("anselm", "154.0 63.0"),
  ] {
    tie = tab.attribute(css(".tie:has(+ .sketch .wears-{name})"), "d") else ""
    (from, to) = tie[1..].cut('L')
    expect to == chest
    expect tab.attribute(css(".sketch:has(.wears-{name})"), "transform") == "translate({from})"
  }
}

test "Odile and the height that stops her can be seen along with her sketch" {
  tab = refused("Beside the Pole", "eeeeen", "n")
  (sketch, odile) = (tab.bounding_box(css(".halo")), tab.bounding_box(css(".dancer.odile")))
  height = tab.bounding_box(css(".crossing text", text: "3.4 m"))
  expect not sketch.overlaps(odile) and not sketch.overlaps(height) and not odile.overlaps(height)
  expect tab.count(css(".next circle")) == 0
}

fn faces_west(tab: BrowserTab, name: Str) -> Bool {
  tab.count(css(`.sketch [transform="scale(-1 1)"] > .wears-` + name)) == 1
}

test "a dancer who would be going west is sketched that way" {
  tab = refused("Three Lines Low", "neennneeessw", "w")
  expect pose_of(tab, ".sketch") == Pose.bow and faces_west(tab, "imani")
}

// One refused step for each place that a file can stand, way that it can try and group to blame.
pub fn every_refusal(opening: Procession) -> List<(Procession, Direction)> {
  var found = Map<(List<Square>, Direction, List<Dancer>), (Procession, Direction)>()
  var waiting: List<Procession> = [opening], seen = Set<Situation>()
  while waiting.pop() is some(procession) {
    for direction in Direction.all {
      var next = procession
      if next.step(direction) {
        if seen.add(situation(next)) { waiting.insert(0, next) }
      } else if procession.is_open(direction) {
        blamed = procession.too_tall(direction).map(stance => stance.dancer)
        _ = found.get_or_insert(
          (situation(procession).0, direction, blamed),
          (procession, direction),
        )
      }
    }
  }

  found.values()
}

// A line of type has some empty room above and below its digits.
fn digits(line: BoundingBox) -> BoundingBox {
  BoundingBox { ..line, y: line.y + line.height * 0.3, height: line.height * 0.5 }
}

fn expect_nothing_hidden(tab: BrowserTab) {
  street = tab.bounding_box(css(".street"))
  sketches = tab.bounding_boxes(css(".halo"))
  heights = tab.bounding_boxes(css(".crossing text")).map(digits)
  file = tab.bounding_boxes(css(".dancer .figure, .next circle"))
  ground = tab.bounding_boxes(css(".paving, .pole, .arch"))
  for i, sketch in sketches {
    expect not (sketches[..i] + heights + file + ground).any(other => other.overlaps(sketch))
    expect street.x <= sketch.x and sketch.x + sketch.width <= street.x + street.width
    expect street.y <= sketch.y
  }

  for i, height in heights {
    expect not (heights[..i] + file).any(other => other.overlaps(height))
  }
}

// A phone's lettering takes the most room.
test "no refusal on any plate hides a dancer, a height or the road, or faces the wrong way" {
  set_time_limit(480s)
  index = each(0..plates.size)
  tab = open_plate(plates[index].title)
  expect_every_refusal_shown(tab, :plate(index))
}

// street.tests has the rest, by a quicker measure.
test "nor does a refusal on the first few new streets" {
  set_time_limit(480s)
  folio = Folio.street(each(Grade.all), each(1..=3))
  expect_every_refusal_shown(open_tab("/?street={folio.key()}"), folio)
}

fn expect_every_refusal_shown(tab: BrowserTab, folio: Folio) {
  tab.resize(390, 800)
  puzzles = folio.open().puzzle.by_leader().values()
  for (procession, direction) in puzzles.flat_map(puzzle => every_refusal(puzzle.opening)) {
    store_save(tab, routes: [(folio.key(), letters(procession.route()))], leaders: [
      (folio.key(), procession.leader().name),
    ])
    lead(tab, letters([direction]))
    blamed = procession.too_tall(direction)
    expect tab.texts(css(".sketch")).sorted()
      == blamed.map(it => Text(cast.name(it.dancer))).sorted()
    expect_nothing_hidden(tab)

    // Each dancer takes the leader's steps, a beat after the one in front.
    ways = procession.route() + [direction]
    start = procession.level.start
    came_from_the_east = start[0] == start[start.size - 1].toward(:west, squares: start.size - 1)
    for place, dancer in procession.level.troupe {
      if not blamed.any(stance => stance.dancer == dancer) { continue }
      across = ways[..max(ways.size - place, 0)].last_where(way => way is :east | :west)
      expect faces_west(tab, dancer.name)
        == if across is none { came_from_the_east } else { across == Direction.west }
    }
  }
}

// The room that the sketches of a refused step take.
pub fn sketch_areas(procession: Procession, direction: Direction) -> List<Area> {
  berths(procession, blames(procession, direction)).map(at => sketch_area.at(at))
}
