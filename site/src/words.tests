import test_tabs { css, open_tab }
import ./playing { beat, lead, status, turn_to }

with test_tabs

test "a dead end has no arrow, and Hint says how far back the way is" {
  tab = open_tab("/")
  turn_to(tab, "Hummingbird Corner")
  lead(tab, "eeneswwww")
  expect beat(tab) == 10 and tab.count(css(".next")) == 0
  expect status(tab) == "The street ends here. Undo, and take another turning."
  tab.click("Hint")
  expect status(tab) == "There’s no way through from here. Undo 3 steps."
}

test "everyone who's under a wire is named, from the leader back" {
  tab = open_tab("/")
  turn_to(tab, "The Long Bow")
  lead(tab, "eeseeenennwwnne")
  expect beat(tab) == 16
  expect status(tab)
    == "Anselm passes under the wire, sweeping low. Imani passes under the wire, bowing."
}

test "at the arch, a hint or a step changes neither the commentary nor the save" {
  tab = open_tab("/")
  turn_to(tab, "The Four Bridges")
  lead(tab, "nnnneeseeneeesswsseeeene")
  saved = tab.stored(:local, "low-wires")
  for key in ["h", "down"] {
    tab.press(key)
    expect status(tab)
      == "Everyone is through in 25 beats, and nobody changed a step. There’s no quicker way."
    expect tab.stored(:local, "low-wires") == saved
  }
}

test "at a fork, the picture's description gives each way on" {
  tab = open_tab("/")
  lead(tab, "eeeee")
  expect tab.attribute(css(".street"), "aria-label")
    == "A Carnival street. The leader is at column 8, row 5, and the arch is at column 8, row 1. "
      + "The road leads north. The road leads east."
}
