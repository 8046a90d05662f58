import test_tabs { BoundingBox, BrowserTab, css, open_tab, wait }
import ./plates { plates }
import ./playing { beat, lead, letters, open_touch_screen, status, turn_to, turn_to_street }
import ./town/streets { lay_out }

with test_tabs

fn bottom(tab: BrowserTab, selector: Str) -> F64 {
  box = tab.bounding_box(css(selector))
  box.y + box.height
}

// Phones both ways up, tablets, part of a screen and whole screens.
const windows: List<(Int, Int)> = [
  (360, 553), (375, 700), (390, 800), (568, 320), (600, 360), (844, 390), (620, 700), (768, 1024),
  (900, 600), (960, 700), (1024, 600), (1200, 450), (1366, 768), (1920, 1080),
]

// Of the streets that are as large as Plate XII, these have the longest heading and the longest
// note.
const wordy_streets = [155, 875]

fn for_each_plate_and_wordy_street(tab: BrowserTab, measure: fn()) {
  for plate in plates {
    turn_to(tab, plate.title)
    measure()
  }

  for number in wordy_streets {
    turn_to_street(tab, "Grand", number)
    measure()
  }
}

test "in any window, the street and its controls can be seen together" {
  set_time_limit(240s)
  tab = open_tab("/")
  for_each_plate_and_wordy_street(tab, () => {
    for (width, height) in windows {
      tab.resize(width, height)
      top = tab.bounding_box(css(".plate")).y
      for part in tab.bounding_boxes(css(".street, .controls, .beat, .compass, .actions")) {
        expect part.y + part.height - top <= F64(height)
      }

      expect not tab.overflows_horizontally(css("html"))
      expect tab.bounding_box(css(".street")).height >= 160.0
    }
  })
}

test "the largest plate also fits a phone that's narrower than any of those" {
  tab = open_tab("/")
  tab.resize(340, 700)
  turn_to(tab, "Last Lap")
  tab.click("Step north")
  expect beat(tab) == 2 and not tab.overflows_horizontally(css("html"))
}

test "in any window, Undo and Start over stay put throughout a game" {
  set_time_limit(120s)
  (width, height) = each(windows)
  tab = open_tab("/")
  tab.resize(width, height)
  places = [tab.bounding_box("Undo"), tab.bounding_box("Start over")]
  expect places[1].x >= places[0].x + places[0].width

  // These end in a plain step, a refusal, the step before the arch, and the arch.
  for route in ["e", "eeeeenn", "eeeeeeennnww", "eeeeeeennnwwn"] {
    lead(tab, route)
    expect [tab.bounding_box("Undo"), tab.bounding_box("Start over")] == places
    tab.press("r")
  }
}

const short_phones = [(375, 553), (360, 553), (360, 600)]

fn expect_all_in_sight(tab: BrowserTab, height: Int) {
  expect tab.bounding_box(css(".plate")).y == 0.0
  for part in [".street", ".compass", ".actions", ".controls [role=status]"] {
    expect bottom(tab, part) <= F64(height)
  }
}

test "on a short phone, a refusal and a hint can be read without scrolling" {
  set_time_limit(120s)
  (width, height) = each(short_phones)
  tab = open_touch_screen(width, height)
  places = [tab.bounding_box("Undo"), tab.bounding_box("Start over")]
  lead(tab, "eeeeenn")
  expect status(tab).ends_with("on another beat.")
  expect_all_in_sight(tab, height)
  tab.tap("Hint")
  expect status(tab) == "There’s no way through from here. Undo 1 step."
  expect_all_in_sight(tab, height)
  expect [tab.bounding_box("Undo"), tab.bounding_box("Start over")] == places
}

test "on a short phone, so can a hint on the largest streets" {
  set_time_limit(120s)
  (width, height) = each(short_phones)
  tab = open_touch_screen(width, height)
  if each(true, false) { turn_to(tab, "Last Lap") } else { turn_to_street(tab, "Grand", 155) }
  wait(1s)  // Any sooner, this would be the second half of a double tap in the list.
  tab.tap("Hint")
  expect status(tab).starts_with("Go ")
  expect_all_in_sight(tab, height)
}

// A line of 11-pixel type is 12 pixels high, which Chromium may give as 11.99998.
const legible = 11.999

test "in any window, every height can be read, and none runs into another" {
  set_time_limit(240s)
  tab = open_tab("/")
  for_each_plate_and_wordy_street(tab, () => {
    for (width, height) in windows {
      tab.resize(width, height)
      labels = tab.bounding_boxes(css(".crossing text"))
      for i, label in labels {
        expect label.height >= legible
        expect not labels[..i].any(other => other.overlaps(label))
      }
    }
  })
}

test "in any window, a finished street's buttons and the list's grades fit" {
  set_time_limit(240s)
  number = each(998, 999)
  tab = open_tab("/?street=lively-{number}")
  tab.set_reduced_motion(true)
  lead(tab, letters(lay_out(:lively, number).puzzle.solution.route()))
  for (width, height) in windows {
    tab.resize(width, height)
    expect bottom(tab, ".actions") - tab.bounding_box(css(".plate")).y <= F64(height)
    expect not tab.overflows_horizontally(css("html"))
  }

  tab.click("All plates")
  for (width, height) in windows {
    tab.resize(width, height)
    expect not tab.overflows_horizontally(css(".contents"))
  }
}

test "in any window, the street and its controls still fit after a change of leader" {
  set_time_limit(240s)
  tab = open_tab("/?street=grand-875")
  tab.click("Let Anselm lead")
  for (width, height) in windows {
    tab.resize(width, height)
    expect bottom(tab, ".controls") - tab.bounding_box(css(".plate")).y <= F64(height)
    expect not tab.overflows_horizontally(css("html"))
    figures = tab.bounding_boxes(css(".portrait .figure, .cycle, .study h3, .study p"))
    for caption in tab.bounding_boxes(css(".lead")) {
      expect caption.height >= 24.0 and not figures.any(figure => figure.overlaps(caption))
    }
  }
}

test "on a laptop, four studies and their buttons fit beside the street" {
  tab = open_tab("/?street=grand-623")
  tab.resize(1366, 768)
  expect tab.count(css(".lead button")) == 3 and bottom(tab, "aside") <= 768.0
}

test "on a laptop, the studies stay put when the count's caution goes" {
  tab = open_tab("/?street=grand-1")
  tab.resize(1366, 768)
  studies = tab.bounding_boxes(css(".study"))
  expect tab.count(css(".caution")) == 1
  lead(tab, "sse")
  expect tab.count(css(".caution")) == 0 and tab.bounding_boxes(css(".study")) == studies
}

fn fits_top_to_bottom(inner: BoundingBox, outer: BoundingBox) -> Bool {
  outer.y <= inner.y and inner.y + inner.height <= outer.y + outer.height
}

fn expect_in_sight_with_close(tab: BrowserTab, selector: Str) {
  (list, part) = (tab.bounding_box(css(".contents")), tab.bounding_box(css(selector)))
  expect fits_top_to_bottom(tab.bounding_box("Close"), list) and fits_top_to_bottom(part, list)
  expect not part.overlaps(tab.bounding_box(css(".contents header")))
}

test "on a phone, the list opens from a new street with Close and its grade in sight" {
  tab = open_tab("/?street=grand-420")
  tab.resize(390, 800)
  tab.click("All plates")
  expect_in_sight_with_close(tab, ".grade.grand")
}

test "in any window, the list opens with Close in sight, and doesn't cover the focus" {
  set_time_limit(240s)
  tab = open_tab(each("/?street=gentle-1", "/?street=grand-420", "/"))
  if tab.address() == "/" { turn_to(tab, "Last Lap") }
  for (width, height) in windows {
    tab.resize(width, height)
    tab.click("All plates")
    expect_in_sight_with_close(tab, ".contents :focus")
    tab.click("Close")
  }
}

test "going back up the list by keyboard never puts the focus under Close" {
  set_time_limit(120s)
  tab = open_tab("/?street=gentle-1")
  tab.resize(390, 800)
  tab.click("All plates")
  for _ in plates {
    tab.press("shift+tab")
    expect_in_sight_with_close(tab, ".entry:focus .title")
  }
}
