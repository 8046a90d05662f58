import test_tabs { BrowserTab, css, open_tab, wait }
import ./playing { beat, drawn_at, lead, open_plate, spot, status }

with test_tabs

const offer = "Undo will bring back your whole route, to beat 6."

fn started_over() -> BrowserTab {
  tab = open_plate("A Turn Around the Fountain")
  lead(tab, "eeeen")
  tab.click("Start over")
  tab
}

test "after Start over, Undo brings back the whole route, and then goes a step at a time" {
  tab = started_over()
  expect status(tab) == "Back at the start. {offer}"
  tab.press("r")
  tab.click("Hint")
  expect status(tab) == "Go east. From here, the arch can be reached in 17 steps. {offer}"
  lead(tab, "n")
  expect status(tab) == "There’s no street to the north. {offer}"
  expect beat(tab) == 1 and tab.is_enabled("Undo")
  tab.click("Undo")
  expect beat(tab) == 6 and status(tab) == "The procession dances on."
  if each(false, true) { tab.reload() }
  expect beat(tab) == 6
  expect drawn_at(tab, "odile") == spot(5, 2) and drawn_at(tab, "kwesi") == spot(5, 3)
  tab.click("Undo")
  expect beat(tab) == 5
}

test "a step in any tab ends the offer, even if it's taken back" {
  tab = started_over()
  stepping = if each(false, true) { open_tab("/") } else { tab }
  lead(stepping, "e")
  each(tab, stepping).click("Undo")
  expect beat(tab) == 1 and tab.is_disabled("Undo") and not status(tab).contains(offer)
  tab.press("z")
  expect beat(tab) == 1
}

test "turning the plate or reloading ends the offer" {
  tab = started_over()
  if each(false, true) {
    tab.reload()
  } else {
    tab.click("Next plate")
    expect tab.is_disabled("Undo")
    tab.click("Previous plate")
  }

  tab.press("z")
  expect beat(tab) == 1 and tab.is_disabled("Undo")
}

test "the offer outlasts choosing the same plate, and another tab's steps on another" {
  (tab, other) = (started_over(), open_tab("/"))
  other.click("Previous plate")
  lead(other, "ee")
  playing.turn_to(tab, "A Turn Around the Fountain")
  other.click("Next plate")
  expect other.is_disabled("Undo")
  tab.click("Undo")
  expect beat(tab) == 6 and beat(other) == 6
}

test "a finished plate comes back finished, and at rest" {
  tab = open_tab("/")
  tab.set_frame_rate(10)
  lead(tab, "eeeeeeennnwwn")
  tab.press("r")
  wait(each(0s, 2s))
  tab.press("z")
  for _ in 0..4 {
    expect beat(tab) == 14 and tab.count(css(".dancer")) == 0
    wait(1s)
  }
}
