import test_tabs { BrowserTab, css, open_tab }
import ./playing { beat, lead, letters, shown_folio, status, turn_to, turn_to_street }
import ./rules/grades { Grade }
import ./town/streets { lay_out }

with test_tabs

fn lead_on(tab: BrowserTab, grade: Grade, number: Int, steps: Int) {
  lead(tab, letters(lay_out(grade, number).puzzle.solution.route()[..steps]))
  expect beat(tab) == steps + 1
}

// The name, roads, scenery, wires and file.
fn appearance(tab: BrowserTab) -> List<Text?> {
  var shown = tab.texts(css("hgroup, .crossing, .study h3")).map(text => some(text))
  for (parts, attribute) in [
    (".street .paving", "d"), (".street .water", "d"), (".trail", "points"),
    (".wire:last-of-type", "d"),
  ] {
    shown.push(tab.attribute(css(parts), attribute))
  }

  for i in 1..=tab.count(css(".scenery > g")) {
    shown.push(tab.attribute(css(".scenery > g:nth-child({i}) > path:last-of-type"), "d"))
  }

  shown
}

test "a street is the same for a friend, whatever was played before, but the progress isn't" {
  fresh = open_tab("/?street=lively-40", browser: "friend")
  tab = open_tab("/?street=gentle-40")
  lead_on(tab, :gentle, 40, 5)
  turn_to_street(tab, "Lively", 39)
  lead_on(tab, :lively, 39, 5)
  tab.click("Next plate")
  expect tab.address() == "/?street=lively-40" and beat(tab) == 1 and beat(fresh) == 1
  expect appearance(tab) == appearance(fresh)
  expect tab.texts(css("h2")) == ["Lively 40. {lay_out(:lively, 40).title}"]
  lead_on(tab, :lively, 40, 3)
  fresh.reload()
  expect beat(fresh) == 1
}

test "a reload stays on a street, whatever another tab opens" {
  tab = open_tab("/?street=grand-7")
  lead_on(tab, :grand, 7, 3)
  other = open_tab("/?street=gentle-7")
  expect shown_folio(other) == "Gentle 7" and beat(other) == 1
  tab.reload()
  expect shown_folio(tab) == "Grand 7" and beat(tab) == 4
  tab.click("Start over")
  tab.click("Undo")
  expect beat(tab) == 4
  for button in ["Start over", "Next plate", "Previous plate"] { tab.click(button) }

  expect shown_folio(tab) == "Grand 7" and beat(tab) == 1 and tab.is_disabled("Undo")
}

test "the plain address opens what was last turned to, and then names it if it's a street" {
  first = open_tab("/?street=grand-7")
  plain = open_tab("/")
  expect shown_folio(plain) == "Grand 7" and plain.address() == "/?street=grand-7"
  turn_to(plain, "Last Lap")
  expect plain.address() == "/" and shown_folio(open_tab("/")) == "Plate XII"
  first.reload()
  expect shown_folio(first) == "Grand 7" and shown_folio(open_tab("/")) == "Grand 7"
}

const plate_ii = "A Turn Around the Fountain"

fn plain_address_opens() -> Text {
  tab = open_tab("/")
  opened = shown_folio(tab)
  tab.close()
  opened
}

test "a link is turning to its street, even if the tab last showed that one" {
  (first, second) = (open_tab("/?street=lively-40"), open_tab("/"))
  turn_to(second, plate_ii)
  first.visit("/?street=lively-40")
  expect plain_address_opens() == "Lively 40" and shown_folio(second) == "Plate II"
}

test "a reload is turning to its street, with or without a Back before it" {
  first = open_tab("/?street=gentle-5")
  if each(false, true) {
    first.visit("/?street=grand-7")
    first.back()
  }

  turn_to(open_tab("/"), plate_ii)
  expect plain_address_opens() == "Plate II"
  first.reload()
  expect shown_folio(first) == "Gentle 5" and plain_address_opens() == "Gentle 5"
}

test "an address that names no street opens the last plate, and says so" {
  tab = open_tab("/")
  tab.click("Next plate")
  lead(tab, "eeee")
  tab.visit("/?street={each("grand-1000", "stately-4", "grand-0", "grand-2.5", "grand", "IV", "")}")
  expect shown_folio(tab) == "Plate II" and beat(tab) == 5
  expect status(tab) == "There’s no such street." and tab.address() == "/"
  lead(tab, "n")
  expect status(tab) == "The procession dances on."
  tab.visit("/?street=lively-40")
  turn_to(tab, "A Turn Around the Fountain")
  tab.reload()
  expect shown_folio(tab) == "Plate II" and beat(tab) == 6
}

test "an address may have zeros before its number, but not a capital" {
  tab = open_tab("/?street=lively-040")
  expect shown_folio(tab) == "Lively 40" and tab.address() == "/?street=lively-40"
  for _ in 0..2 { tab.click("Next plate") }
  expect shown_folio(tab) == "Lively 42"
  tab.visit("/?street=Lively-40")
  expect shown_folio(tab) == "Lively 42" and status(tab) == "There’s no such street."
  tab.click("Hint")
  expect status(tab) == "Go east. From here, the arch can be reached in 22 steps."
}

test "turning adds nothing to the browser's history" {
  tab = open_tab("/?street=gentle-1")
  tab.visit("/?street=lively-040")
  for _ in 0..2 { tab.click("Next plate") }
  tab.back()
  expect shown_folio(tab) == "Gentle 1"
}

test "it says so on a finished street too" {
  tab = open_tab("/?street=gentle-1")
  lead_on(tab, :gentle, 1, lay_out(:gentle, 1).puzzle.solution.beat() - 1)
  tab.visit("/?street=grand-1000")
  expect status(tab).starts_with("There’s no such street. Everyone is through")
  expect shown_folio(tab) == "Gentle 1" and tab.address() == "/?street=gentle-1"
}

test "a street's address opens it even when nothing can be saved" {
  tab = open_tab("/")
  tab.set_storage_full(true)
  tab.visit("/?street=lively-40")
  lead_on(tab, :lively, 40, 2)
  expect shown_folio(tab) == "Lively 40"
}

test "tabs on one street follow each other, and leave the other streets and plates alone" {
  (one, same, other) =
    (open_tab("/?street=gentle-2"), open_tab("/?street=gentle-2"), open_tab("/?street=lively-2"))
  lead_on(other, :lively, 2, 5)
  lead_on(one, :gentle, 2, 3)
  same.click("Undo")
  expect [one, same, other].map(tab => beat(tab)) == [3, 3, 6]
  same.click("Start over")
  other.reload()
  turn_to(same, "A Turn Around the Fountain")
  expect [one, same, other].map(tab => beat(tab)) == [1, 1, 6]
}

type History = linked | by_plain_address | turned | came_back | came_forward | after_no_such_street

test "however a tab came to a street, loading a street's address there is turning to it" {
  set_time_limit(120s)
  tab = open_tab("/?street=gentle-1")
  match each(History.all) {
    :linked => {}
    :by_plain_address => tab.visit("/")
    :turned => tab.click("Next plate")
    :came_back => {
      tab.visit("/?street=gentle-2")
      tab.back()
    }
    :came_forward => {
      tab.visit("/?street=gentle-2")
      tab.back()
      tab.forward()
    }
    :after_no_such_street => tab.visit("/?street=gentle-0")
  }

  other = open_tab("/")
  turn_to(other, plate_ii)
  if each(none, some(1), some(2)) is some(number) {
    tab.visit("/?street=gentle-{number}")
  } else {
    tab.reload()
  }

  expect shown_folio(tab).starts_with("Gentle") and plain_address_opens() == shown_folio(tab)
  expect shown_folio(other) == "Plate II"
}
