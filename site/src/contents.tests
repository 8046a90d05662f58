import test_tabs { BrowserTab, css, open_tab }
import ./playing {
  beat, lead, letters, open_plate, shown_folio, status, store_save, stored_save, turn_to_street,
}

with test_tabs

test "the list opens any plate, and keys don't move the file behind it" {
  tab = open_plate("Last Lap")
  expect tab.texts(css("h2")) == ["Plate XII. Last Lap"] and tab.is_disabled("Next plate")
  tab.click("All plates")
  lead(tab, "n")
  tab.press("escape")
  expect beat(tab) == 1
  lead(tab, "n")
  expect beat(tab) == 2
}

fn finish(tab: BrowserTab, grade: Grade, number: Int) {
  turn_to_street(tab, grade.title, number)
  lead(tab, letters(streets.lay_out(grade, number).puzzle.solution.route()))
  expect status(tab).ends_with("There’s no quicker way.")
}

test "the list counts each grade's finished streets, and offers the lowest of the rest" {
  tab = open_tab("/")
  finish(tab, :gentle, 3)
  finish(tab, :gentle, 1)
  if each(false, true) {
    tab.click("Start over")
    tab.reload()
    expect shown_folio(tab) == "Gentle 1" and beat(tab) == 1
  }

  tab.click("All plates")
  expect tab.texts(css(".tally")) == ["2 finished", "None finished", "None finished"]
  expect tab.texts(css(".offer")) == ["Dance Gentle 2", "Dance Lively 1", "Dance Grand 1"]
  tab.click("Dance Gentle 2")
  expect shown_folio(tab) == "Gentle 2" and beat(tab) == 1 and tab.count(css(".contents")) == 0
}

test "a grade that's all finished has nothing to offer, but still takes a number" {
  tab = open_tab("/")
  store_save(tab, best_beats: List.filled_by(999, i => ("lively-{i + 1}", 30)))
  tab.click("All plates")
  expect tab.texts(css(".tally")) == ["None finished", "999 finished", "None finished"]
  expect tab.texts(css(".offer")) == ["Dance Gentle 1", "Dance Grand 1"]
  tab.type("Lively number", "999")
  tab.click("Open that Lively number")
  expect shown_folio(tab) == "Lively 999"
}

test "anything but a number from 1 to 999 is refused, and typing never moves the file" {
  set_time_limit(120s)
  tab = open_tab("/")
  tab.click("Next plate")
  lead(tab, "eeee")
  saved = stored_save(tab)
  tab.click("All plates")
  grade = each("Gentle", "Lively", "Grand")
  for wrong in ["0", "1000", "2.5", "zrh", ""] {
    tab.type("{grade} number", wrong)
    for key in [
      "z", "r", "h", "left", "right", "up", "down", "backspace", "backspace", "backspace",
    ] {
      tab.press(key)
    }

    tab.type("{grade} number", wrong)
    expect not tab.is_visible("Choose a number from 1 to 999.")
    tab.press("enter")
    expect tab.is_visible("Choose a number from 1 to 999.")
    expect shown_folio(tab) == "Plate II" and beat(tab) == 5
    expect status(tab) == "The procession dances on." and stored_save(tab) == saved
  }

  tab.type("{grade} number", "7")
  tab.press("enter")
  expect shown_folio(tab) == "{grade} 7" and beat(tab) == 1
}

test "a finished street offers the next number, and the last one offers the list" {
  tab = open_tab("/")
  finish(tab, :gentle, 998)
  tab.click("On to Gentle 999")
  expect shown_folio(tab) == "Gentle 999" and beat(tab) == 1
  finish(tab, :gentle, 999)
  tab.click("On to the list")
  expect tab.is_focused("Dance Gentle 1")
}
