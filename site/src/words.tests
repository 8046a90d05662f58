import test_tabs { css, open_tab }
import ./playing { beat, lead, open_plate, quickest, status, stored_save }

with test_tabs

test "a step off the street or back along the file is explained, and takes no beat" {
  tab = open_tab("/")
  lead(tab, "n")
  expect status(tab) == "There’s no street to the north."
  lead(tab, "w")
  expect status(tab) == "The file never turns back on itself, but you can undo a step."
  expect beat(tab) == 1
}

test "a dead end has no arrow, and Hint says how far back the way is" {
  tab = open_plate("Hummingbird Corner")
  lead(tab, "eeneswwww")
  expect beat(tab) == 10 and tab.count(css(".next")) == 0
  expect status(tab) == "The street ends here. Undo, and take another turning."
  tab.click("Hint")
  expect status(tab) == "There’s no way through from here. Undo 3 steps."
}

test "everyone who's under a wire is named, from the leader back" {
  tab = open_plate("The Long Bow")
  lead(tab, "eeseeenennwwnne")
  expect beat(tab) == 16
  expect status(tab)
    == "Anselm passes under the wire, sweeping low. Imani passes under the wire, bowing."
}

test "at the arch, a hint or a step changes neither the commentary nor the save" {
  tab = open_plate("The Four Bridges")
  lead(tab, "nnnneeseeneeesswsseeeene")
  saved = stored_save(tab)
  for key in ["h", "down"] {
    tab.press(key)
    expect status(tab) == quickest(25)
    expect stored_save(tab) == saved
  }
}

test "the picture is described in words" {
  tab = open_tab("/")
  lead(tab, "e")
  expect tab.attribute(css(".street"), "aria-label")
    == "A Carnival street. The leader is at column 4, row 5, and the arch is at column 8, row 1. "
      + "The road leads east, under a wire at 3.6\u{a0}m."
}

test "at a fork, the picture's description gives each way on" {
  tab = open_tab("/")
  lead(tab, "eeeee")
  expect tab.attribute(css(".street"), "aria-label")
    == "A Carnival street. The leader is at column 8, row 5, and the arch is at column 8, row 1. "
      + "The road leads north. The road leads east."
}
