import test_tabs { BrowserTab, css, open_tab, wait }
import ./playing { beat, drawn_at, lead, open_plate, quickest, spot, status, turn_to }

with test_tabs

test "the keys, the compass and the marked squares each lead the file on by a beat" {
  tab = open_tab("/")
  tab.press("right")
  tab.click("Step east")
  expect status(tab) == "Odile passes under the wire, bowing."
  tab.click(css(".next.east"))
  expect status(tab) == "Kwesi passes under the wire, bowing."
  expect beat(tab) == 4 and tab.count(css(".next")) == 1
  expect drawn_at(tab, "odile") == spot(5, 4) and drawn_at(tab, "marisol") == spot(3, 4)
}

test "the road and the compass offer every way on, even one that a wire would refuse" {
  (route, ways) = each(
    ("", "east"),
    ("eeeee", "north east"),
    ("eeeeen", "north"),
    ("eeeeeeennn", "west"),
    ("eeeeeeennnwwn", ""),
  )
  tab = open_tab("/")
  lead(tab, route)
  for way in ["north", "east", "south", "west"] {
    expect (tab.count(css(".next.{way}")) == 1) == ways.contains(way)
    expect (tab.count(css(".compass .{way}.closed")) == 0) == ways.contains(way)
  }
}

test "undo restores the beat and the poses along with the positions" {
  tab = open_tab("/")
  expect tab.is_disabled("Undo")
  lead(tab, "eee")
  expect tab.texts(css(".cycle [aria-current]")) == ["tall", "bow", "sweep"]
  tab.click("Undo")
  expect beat(tab) == 3 and tab.texts(css(".cycle [aria-current]")) == ["bow", "tall", "tall"]
  expect drawn_at(tab, "odile") == spot(4, 4) and drawn_at(tab, "marisol") == spot(2, 4)
  key = each("z", "backspace", "ctrl+z")
  for _ in 0..4 { tab.press(key) }
  expect beat(tab) == 1 and drawn_at(tab, "odile") == spot(2, 4)
}

test "starting over goes back to the first beat" {
  tab = open_tab("/")
  lead(tab, "eeee")
  tab.click("Start over")
  expect beat(tab) == 1 and drawn_at(tab, "odile") == spot(2, 4)
}

test "a hint marks the next step, or says how far to undo" {
  tab = open_tab("/")
  lead(tab, "eeeeen")
  tab.click("Hint")
  expect status(tab) == "There’s no way through from here. Undo 1 step."
  tab.press("z")
  tab.press("h")
  expect status(tab) == "Go east. From here, the arch can be reached in 8 steps."
  tab.click(css(".hinted"))
  expect drawn_at(tab, "odile") == spot(8, 4) and tab.count(css(".hinted")) == 0
}

test "every plate can be played to its end" {
  set_time_limit(120s)
  index = each(0..plates.size)
  solution = plates[index].puzzle.solution
  tab = open_plate(plates[index].title)
  for direction in solution.route() { tab.click(css(".next.{direction.name}")) }
  expect status(tab) == quickest(solution.beat())
  onward = plates.get(index + 1).map(next => "On to Plate {next.numeral}") else "On to the list"
  expect tab.texts(css(".actions .primary")) == [onward]
}

test "a slower finish is told that there's a quicker one, and can't step on" {
  tab = open_tab("/")
  tab.click("Next plate")
  lead(tab, "eeee{"nnwwssee".repeat(4)}eeeee" + "wn")
  expect status(tab)
    == "Everyone is through in 42 beats, and nobody changed a step. It can be danced in 18."
}

const offer = "Undo will bring back your whole route, to beat 6."

fn started_over() -> BrowserTab {
  tab = open_plate("A Turn Around the Fountain")
  lead(tab, "eeeen")
  tab.click("Start over")
  tab
}

test "after Start over, Undo brings back the whole route, and then goes a step at a time" {
  tab = started_over()
  expect status(tab) == "Back at the start. {offer}"
  tab.press("r")
  tab.click("Hint")
  expect status(tab) == "Go east. From here, the arch can be reached in 17 steps. {offer}"
  lead(tab, "n")
  expect status(tab) == "There’s no street to the north. {offer}"
  expect beat(tab) == 1 and tab.is_enabled("Undo")
  tab.click("Undo")
  expect beat(tab) == 6 and status(tab) == "The procession dances on."
  if each(false, true) { tab.reload() }
  expect beat(tab) == 6
  expect drawn_at(tab, "odile") == spot(5, 2) and drawn_at(tab, "kwesi") == spot(5, 3)
  tab.click("Undo")
  expect beat(tab) == 5
}

test "a step in any tab ends the offer, even if it's taken back" {
  tab = started_over()
  stepping = if each(false, true) { open_tab("/") } else { tab }
  lead(stepping, "e")
  each(tab, stepping).click("Undo")
  expect beat(tab) == 1 and tab.is_disabled("Undo") and not status(tab).contains(offer)
  tab.press("z")
  expect beat(tab) == 1
}

test "turning the plate or reloading ends the offer" {
  tab = started_over()
  if each(false, true) {
    tab.reload()
  } else {
    tab.click("Next plate")
    expect tab.is_disabled("Undo")
    tab.click("Previous plate")
  }

  tab.press("z")
  expect beat(tab) == 1 and tab.is_disabled("Undo")
}

test "the offer outlasts choosing the same plate, and another tab's steps on another" {
  (tab, other) = (started_over(), open_tab("/"))
  other.click("Previous plate")
  lead(other, "ee")
  turn_to(tab, "A Turn Around the Fountain")
  other.click("Next plate")
  expect other.is_disabled("Undo")
  tab.click("Undo")
  expect beat(tab) == 6 and beat(other) == 6
}

test "a finished plate comes back finished, and at rest" {
  tab = open_tab("/")
  tab.set_frame_rate(10)
  lead(tab, "eeeeeeennnwwn")
  tab.press("r")
  wait(each(0s, 2s))
  tab.press("z")
  for _ in 0..4 {
    expect beat(tab) == 14 and tab.count(css(".dancer")) == 0
    wait(1s)
  }
}
