import test_tabs { css, open_tab, wait }
import ./playing {
  beat, drawn_at, file, hinted_steps, lead, open_plate, quickest, shown_folio, spot, status,
  turn_to, turn_to_street,
}

with test_tabs

const plate_v = "The Sea Fan’s Sweep"

test "the margin studies each dancer's costume and steps, in the order of the file" {
  tab = open_tab("/")
  expect tab.texts(css(".study h3")) == [
    "1. Odile, as the Scarlet Ibis",
    "2. Kwesi, as the Blue Emperor",
    "3. Marisol, as the Sea Fan",
  ]
  expect tab.texts(css(".wears-kwesi .cycle li")) == ["tall", "tall", "tall", "bow"]
  expect tab.texts(css(".wears-marisol .cycle li")) == ["tall", "tall", "tall", "sweep", "sweep"]
}

test "the margin's words agree with each dancer's steps" {
  (title, name, words, steps) = each(
    ("Hummingbird Corner", "odile", "Bows on every third beat.", "tall tall bow"),
    ("Hummingbird Corner", "teo", "Bows on every second beat.", "tall bow"),
    ("Last Lap", "kwesi", "Bows on every fourth beat.", "tall tall tall bow"),
    ("Last Lap", "marisol", "Sweeps low for two beats in five.", "tall tall tall sweep sweep"),
    ("The Long Bow", "imani", "Rolls down and up again in four.", "tall bow sweep bow"),
    ("The Long Bow", "anselm", "Sinks, holds and rises in six.", "tall tall bow sweep sweep bow"),
  )
  tab = open_plate(title)
  expect tab.has_text(css(".study.wears-{name} p"), words)
  expect tab.texts(css(".wears-{name} .cycle li")).join(" ") == steps
}

test "the picture, the margin, the count, Hint and the finish go by the new leader" {
  tab = open_plate(plate_v)
  expect tab.texts(css(".key .needs-bow")) == ["Needs a bow. The timing is right in 8 or 17 steps."]
  expect tab.texts(css(".lead")) == ["Leading, as usual", "Let Marisol lead"]
  tab.click("Let Marisol lead")
  expect beat(tab) == 1 and status(tab) == "Marisol leads." and file(tab) == "1. Marisol, 2. Odile"
  expect tab.texts(css(".lead")) == ["Leading", "Let Odile lead"]
  expect drawn_at(tab, "marisol") == spot(1, 5) and drawn_at(tab, "odile") == spot(1, 6)
  expect tab.texts(css(".key .needs-bow")) == ["Needs a bow. The timing is right in 4 or 13 steps."]
  expect tab.texts(css(".contour")) == ["Marisol", "Odile"]
  expect tab.texts(css(".column.needs-bow")) == ["4"]
  expect tab.texts(css(".wears-marisol .cycle li")) == ["tall", "tall", "tall", "sweep", "sweep"]
  expect hinted_steps(tab) == 16
  lead(tab, "neeeennneesseeee")
  expect status(tab) == quickest(17)
}

test "a step is refused by the file as it stands" {
  tab = open_plate("Hummingbird Corner")
  tab.click("Let Teo lead")
  lead(tab, "eeneswnn")
  expect status(tab)
    == "Teo would be standing tall at 4.0 m, where the wire hangs at 3.4 m. Try another way."
  expect beat(tab) == 8 and tab.texts(css(".sketch")) == ["Teo"]
  lead(tab, "eswnenneeeennn")
  expect status(tab) == quickest(22)
}

test "a slower finish is compared with the earliest for its own file" {
  tab = open_plate("Hummingbird Corner")
  tab.click("Let Teo lead")
  lead(tab, "eeneswn{"eswn".repeat(3)}eswnenneeeennn")
  expect status(tab)
    == "Everyone is through in 34 beats, and nobody changed a step. It can be danced in 22."
}

test "the others follow in the usual order, whoever led before" {
  tab = open_plate("Two Fountains")
  for (name, order, steps) in [
    ("Odile", "1. Odile, 2. Kwesi, 3. Marisol", 30),
    ("Marisol", "1. Marisol, 2. Kwesi, 3. Odile", 58),
    ("Kwesi", "1. Kwesi, 2. Marisol, 3. Odile", 30),
  ] {
    tab.click("Let {name} lead")
    expect status(tab) == "{name} leads." and file(tab) == order and hinted_steps(tab) == steps
  }
}

test "a dancer who has no way through isn't offered" {
  tab = open_tab("/")
  expect tab.texts(css(".lead")) == ["Leading, as usual", "Can’t lead here", "Can’t lead here"]
  expect tab.count(css(".studies button")) == 0
  turn_to(tab, "The Four Bridges")
  expect tab.texts(css(".lead")) == ["Leading, as usual", "Let Anselm lead", "Can’t lead here"]
  tab.click("Let Anselm lead")
  expect tab.texts(css(".lead")) == ["Leading", "Let Odile lead", "Can’t lead here"]
}

test "the leader stays until beat 1, and a change ends the offer of Undo" {
  tab = open_plate(plate_v)
  tab.click("Let Marisol lead")
  lead(tab, "neee")
  expect tab.is_disabled("Let Odile lead")
  tab.click("Start over")
  expect file(tab) == "1. Marisol, 2. Odile" and tab.is_enabled("Let Odile lead")
  tab.click("Undo")
  expect beat(tab) == 5
    and file(tab) == "1. Marisol, 2. Odile"
    and tab.is_disabled("Let Odile lead")
  expect drawn_at(tab, "marisol") == spot(4, 4)
  tab.click("Start over")
  tab.click("Let Odile lead")
  expect beat(tab) == 1 and tab.is_disabled("Undo") and status(tab) == "Odile leads."
  tab.press("z")
  expect beat(tab) == 1 and drawn_at(tab, "odile") == spot(1, 5)
}

test "undoing back to beat 1 keeps the leader, and frees the choice" {
  tab = open_plate(plate_v)
  tab.click("Let Marisol lead")
  lead(tab, "n")
  tab.click("Undo")
  expect file(tab) == "1. Marisol, 2. Odile" and tab.is_enabled("Let Odile lead")
}

test "a change of leader in another tab ends the offer, even if it's changed back" {
  (tab, other) = (open_plate(plate_v), open_tab("/"))
  lead(tab, "nn")
  tab.click("Start over")
  other.click("Let Marisol lead")
  if each(false, true) { other.click("Let Odile lead") }
  expect file(tab) == file(other) and tab.is_disabled("Undo")
}

test "a street keeps its leader with its route, in every tab, but not in its address" {
  set_time_limit(120s)
  (address, changed) = ("/?street=lively-2", "1. Kwesi, 2. Marisol, 3. Anselm")
  (first, second) = (open_tab(address), open_tab(address))
  first.click("Let Kwesi lead")
  for tab in [first, second] {
    expect file(tab) == changed and hinted_steps(tab) == 14 and tab.address() == address
  }

  lead(first, "wws")
  first.reload()
  for tab in [first, second] { expect beat(tab) == 4 and file(tab) == changed }
  first.click("Next plate")
  expect beat(first) == 1 and first.texts(css(".lead"))[0] == "Leading, as usual"
  first.click("Previous plate")
  expect beat(first) == 4 and file(first) == changed
  empty = open_tab(address, browser: "another")
  expect beat(empty) == 1 and file(empty) == "1. Marisol, 2. Anselm, 3. Kwesi"
  expect hinted_steps(empty) == 24
}

test "only a finish with the usual leader counts in the list" {
  set_time_limit(120s)
  tab = open_plate(plate_v)
  lead(tab, "nnnneeseessseenneeee")
  tab.click("Start over")
  tab.click("Let Marisol lead")
  lead(tab, "neeeennneesseeee")
  expect status(tab) == quickest(17)
  turn_to_street(tab, "Gentle", 1)
  tab.click("Let Odile lead")
  lead(tab, "seeeneessee")
  if each(false, true) { tab.reload() }
  expect shown_folio(tab) == "Gentle 1" and status(tab) == quickest(12)
  tab.click("All plates")
  expect tab.texts(css(".standing"))[4] == "✦ Danced in 21, the fewest"
  expect tab.texts(css(".tally"))[0] == "None finished" and tab.is_visible("Dance Gentle 1")
}

test "a leader can be chosen by keyboard, and the keys go on working" {
  tab = open_plate("Two Fountains")
  _ = tab.bounding_box(css(".studies"))  // This needs Chromium, whose focus is the one that counts.
  tab.press_in("Let Odile lead", each("enter", "space"))
  expect status(tab) == "Odile leads." and tab.is_focused(css(".studies"))

  // The first step disables the button that has the focus.
  tab.focus("Let Kwesi lead")
  lead(tab, "e")
  wait(1s)
  lead(tab, "e")
  expect beat(tab) == 3 and file(tab) == "1. Odile, 2. Kwesi, 3. Marisol"
}

test "another dancer can lead when nothing can be saved" {
  tab = open_plate(plate_v)
  tab.set_storage_full(true)
  tab.click("Let Marisol lead")
  lead(tab, "neee")
  expect beat(tab) == 5 and file(tab) == "1. Marisol, 2. Odile"
}
