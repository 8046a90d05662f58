import test_tabs { BrowserTab, becomes_true, css, open_tab, wait }
import ./art/projection { center }
import ./playing { beat, drawn_at, hinted_steps, lead, pose_of, position_of, spot, status }
import ./rules/dancers { Pose }
import ./rules/grades { Grade }
import ./rules/grid { Square }
import ./town/streets { lay_out }

with test_tabs

const first_solution = "eeeeeeennnwwn"

test "each dancer in the street is drawn in their pose for the beat" {
  tab = open_tab("/")
  lead(tab, "eee")
  wait(2s)
  (name, pose) = each(("odile", Pose.tall), ("kwesi", Pose.bow), ("marisol", Pose.sweep))
  expect pose_of(tab, ".dancer.{name}") == pose
}

test "dancers glide between squares, unless the player has asked for less motion" {
  is_reduced = each(false, true)
  tab = open_tab("/")
  tab.set_reduced_motion(is_reduced)
  lead(tab, "e")
  wait(150ms)
  midway = tab.attribute(css(".dancer.odile"), "transform")
  expect midway != spot(2, 4) and (midway == spot(3, 4)) == is_reduced
}

test "the picture catches up with a player who changes their mind in mid-stride" {
  tab = open_tab("/")
  lead(tab, "eeeeeee")
  wait(1s)
  tab.press("z")
  tab.press("z")
  wait(50ms)
  lead(tab, "n")
  expect tab.attribute(css(".dancer.odile"), "transform") == spot(7, 4)
  expect drawn_at(tab, "odile") == spot(7, 3) and drawn_at(tab, "kwesi") == spot(7, 4)
}

test "a solved plate is danced again from the start, without a pause" {
  set_time_limit(120s)
  tab = open_tab("/")
  tab.set_frame_rate(20)
  lead(tab, first_solution)
  wait(3s)
  var places = Set<Text?>()
  for _ in 0..20 {
    wait(100ms)
    expect places.add(tab.attribute(css(".dancer.odile"), "transform"))
    expect (beat(tab) else 14) < 14
  }

  wait(4s)
  expect beat(tab) == 14
  wait(2s)
  expect beat(tab) == 14 and tab.count(css(".dancer")) == 0
  tab.click("Watch again")
  expect beat(tab) == 1
}

test "the parade stops for an undo, a fresh start or another plate" {
  set_time_limit(120s)
  tab = open_tab("/")
  tab.set_frame_rate(10)
  lead(tab, first_solution)
  wait(each(0s, 1200ms, 4s, 8s))
  (button, count, place) =
    each(("Undo", 13, spot(7, 1)), ("Start over", 1, spot(2, 4)), ("On to Plate II", 1, spot(1, 3)))
  tab.click(button)
  for _ in 0..3 {
    expect beat(tab) == count and drawn_at(tab, "odile") == place
  }
}

test "at rest, a finished plate has nobody left outside the arch" {
  set_time_limit(120s)
  tab = open_tab("/")
  tab.set_frame_rate(10)
  lead(tab, first_solution)
  wait(12s)
  expect beat(tab) == 14 and status(tab).starts_with("Everyone is through in 14 beats")
  expect tab.count(css(".dancer")) == 0
  expect tab.attribute(css(".street"), "aria-label")
    == "A Carnival street. Everyone is through the arch, at column 8, row 1."
  tab.reload()
  expect beat(tab) == 14 and tab.count(css(".dancer")) == 0
  tab.click("Undo")
  expect beat(tab) == 13 and drawn_at(tab, "odile") == spot(7, 1)
  expect drawn_at(tab, "kwesi") == spot(8, 1) and drawn_at(tab, "marisol") == spot(9, 1)
}

test "hints lead home on a new street, and then everyone dances through the arch" {
  set_time_limit(240s)
  (grade, fewest, most) =
    each((Grade.gentle, 13, 21), (Grade.lively, 22, 31), (Grade.grand, 32, 59))
  number = each(1, 500, 999)
  tab = open_tab("/?street={grade.name}-{number}")
  tab.set_frame_rate(10)
  steps = hinted_steps(tab)
  expect fewest <= steps <= most
  for _ in 0..steps {
    tab.press("h")
    tab.click(css(".hinted"))
  }

  expect status(tab).ends_with("There’s no quicker way.") and beat(tab) == steps + 1

  // The parade begins from the start, and each dancer fades out in turn just past the arch.
  level = lay_out(grade, number).puzzle.opening.level
  expect becomes_true(20s, () => beat(tab) == 1)
  wait(1s * steps * 10 / 22 - 1s)
  expect becomes_true(2s, () => beat(tab) == steps + 1)
  for dancer in level.troupe {
    expect becomes_true(2s, () => is_leaving(tab, dancer.name, level.arch))
  }

  expect becomes_true(2s, () => tab.count(css(".dancer")) == 0)
}

fn is_leaving(tab: BrowserTab, name: Str, arch: Square) -> Bool {
  (x, y) = position_of(tab, ".dancer.{name}") else return false
  is_fading = tab.attribute(css(".dancer.{name}"), "opacity") != "1"
  is_fading and (x - center(arch).x).hypot(y - center(arch).y) <= 64.0
}
