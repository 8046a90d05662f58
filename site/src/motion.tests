import test_tabs { BrowserTab, becomes_true, css, open_tab, wait }
import ./art/projection { center }
import ./plates { plates }
import ./playing {
  beat, drawn_at, hinted_steps, lead, open_plate, position_of, quickest, spot, status,
}
import ./rules/grades { Grade }
import ./rules/grid { Square }
import ./town/streets { lay_out }

with test_tabs

const first_solution = "eeeeeeennnwwn"

test "a solved plate is danced again from the start, without a pause" {
  set_time_limit(120s)
  tab = open_tab("/")
  tab.set_frame_rate(20)
  lead(tab, first_solution)
  wait(3s)
  var places = Set<Text?>()
  for _ in 0..20 {
    wait(100ms)
    expect places.add(tab.attribute(css(".dancer.odile"), "transform"))
    expect (beat(tab) else 14) < 14
  }

  wait(4s)
  expect beat(tab) == 14
  wait(2s)
  expect beat(tab) == 14 and tab.count(css(".dancer")) == 0
  tab.click("Watch again")
  expect beat(tab) == 1
}

test "the parade stops for an undo, a fresh start or another plate" {
  set_time_limit(120s)
  tab = open_tab("/")
  tab.set_frame_rate(10)
  lead(tab, first_solution)
  wait(each(0s, 1200ms, 4s, 8s))
  (button, count, place) =
    each(("Undo", 13, spot(7, 1)), ("Start over", 1, spot(2, 4)), ("On to Plate II", 1, spot(1, 3)))
  tab.click(button)
  for _ in 0..3 {
    expect beat(tab) == count and drawn_at(tab, "odile") == place
  }
}

test "a slower finish is told that there's a quicker one, and can't step on" {
  tab = open_tab("/")
  tab.click("Next plate")
  lead(tab, "eeee{"nnwwssee".repeat(4)}eeeee" + "wn")
  expect status(tab)
    == "Everyone is through in 42 beats, and nobody changed a step. It can be danced in 18."
}

test "every plate can be played to its end" {
  set_time_limit(120s)
  index = each(0..plates.size)
  solution = plates[index].puzzle.solution
  tab = open_plate(plates[index].title)
  for direction in solution.route() { tab.click(css(".next.{direction.name}")) }
  expect status(tab) == quickest(solution.beat())
  onward = plates.get(index + 1).map(next => "On to Plate {next.numeral}") else "On to the list"
  expect tab.texts(css(".actions .primary")) == [onward]
}

test "at rest, a finished plate has nobody left outside the arch" {
  set_time_limit(120s)
  tab = open_tab("/")
  tab.set_frame_rate(10)
  lead(tab, first_solution)
  wait(12s)
  expect beat(tab) == 14 and status(tab).starts_with("Everyone is through in 14 beats")
  expect tab.count(css(".dancer")) == 0
  expect tab.attribute(css(".street"), "aria-label")
    == "A Carnival street. Everyone is through the arch, at column 8, row 1."
  tab.reload()
  expect beat(tab) == 14 and tab.count(css(".dancer")) == 0
  tab.click("Undo")
  expect beat(tab) == 13 and drawn_at(tab, "odile") == spot(7, 1)
  expect drawn_at(tab, "kwesi") == spot(8, 1) and drawn_at(tab, "marisol") == spot(9, 1)
}

test "hints lead home on a new street, and then everyone dances through the arch" {
  set_time_limit(240s)
  (grade, fewest, most) =
    each((Grade.gentle, 13, 21), (Grade.lively, 22, 31), (Grade.grand, 32, 59))
  number = each(1, 500, 999)
  tab = open_tab("/?street={grade.name}-{number}")
  tab.set_frame_rate(10)
  steps = hinted_steps(tab)
  expect fewest <= steps <= most
  for _ in 0..steps {
    tab.press("h")
    tab.click(css(".hinted"))
  }

  expect status(tab).ends_with("There’s no quicker way.") and beat(tab) == steps + 1

  // The parade begins from the start, and each dancer fades out in turn just past the arch.
  level = lay_out(grade, number).puzzle.opening.level
  expect becomes_true(20s, () => beat(tab) == 1)
  wait(1s * steps * 10 / 22 - 1s)
  expect becomes_true(2s, () => beat(tab) == steps + 1)
  for dancer in level.troupe {
    expect becomes_true(2s, () => is_leaving(tab, dancer.name, level.gate))
  }

  expect becomes_true(2s, () => tab.count(css(".dancer")) == 0)
}

fn is_leaving(tab: BrowserTab, name: Str, gate: Square) -> Bool {
  (x, y) = position_of(tab, ".dancer.{name}") else return false
  is_fading = tab.attribute(css(".dancer.{name}"), "opacity") != "1"
  is_fading and (x - center(gate).x).hypot(y - center(gate).y) <= 64.0
}
