import random
import test_tabs { css, open_tab }
import ./art/projection { center }
import ./plates { plates }
import ./playing { beat, file, lead, letters, status, store_save, turn_to }
import ./rules/grid { Direction }
import ./rules/procession { Procession }

with test_tabs

test "two tabs on different plates both keep their routes" {
  (first, second) = (open_tab("/"), open_tab("/"))
  second.click("Next plate")
  lead(first, "e")
  lead(second, "eee")
  lead(first, "e")
  first.click("Next plate")
  second.click("Previous plate")
  expect beat(first) == 4 and beat(second) == 3
}

test "a key that moves nobody doesn't replace another tab's route" {
  (busy, idle) = (open_tab("/"), open_tab("/"))
  lead(busy, "eee")
  idle.press(each("up", "h"))
  busy.reload()
  expect beat(busy) == 4
}

test "a step in a tab that was left open doesn't erase the route from another" {
  (busy, idle) = (open_tab("/"), open_tab("/"))
  lead(busy, "eeeeee")
  lead(idle, "e")
  busy.reload()
  expect beat(busy) == 8
}

test "a move on another plate doesn't disturb this one" {
  (thinking, other) = (open_tab("/"), open_tab("/"))
  lead(thinking, "eeeeenn")
  other.click("Next plate")
  lead(other, "e")
  expect thinking.texts(css(".sketch")) == ["Odile"]
}

test "steps that couldn't be saved outlast another tab's save" {
  tab = open_tab("/")
  tab.set_storage_full(true)
  lead(tab, "eee")
  tab.set_storage_full(false)
  store_save(tab, "II")
  expect beat(tab) == 4
}

type Deed = lead_on | undo | start_over | turn_plate | reload

// Opening a tab is slow, so this plays a few long games instead of many short ones.
test "each plate has one route, whichever tab it's played in" {
  set_time_limit(240s)
  var dice = random.new(each(1, 2, 3))
  tabs = [open_tab("/"), open_tab("/")]
  var model = plates[..2].map(plate => plate.puzzle.opening), showing = [0, 0], last_turned_to = 0
  var dropped: List<Procession?> = [none, none]
  for _ in 0..40 {
    which = dice.below(2)
    (tab, index) = (tabs[which], showing[which])
    match Deed.all[dice.below(Deed.all.size)] {
      :lead_on => for direction in [Direction.east, :east, :north] {
        lead(tab, letters([direction]))
        if not model[index].step(direction) { continue }
        for i in 0..2 {
          if showing[i] == index { dropped[i] = none }
        }
      }
      :undo => {
        tab.press("z")
        if dropped[which].take() is some(route) {
          model[index] = route
        } else {
          model[index].undo()
        }
      }
      :start_over => {
        tab.press("r")
        if model[index].beat() > 1 { dropped[which] = model[index] }
        model[index] = plates[index].puzzle.opening
      }
      :turn_plate => {
        tab.click(if index == 0 { "Next plate" } else { "Previous plate" })
        last_turned_to = 1 - index
        showing[which] = last_turned_to
        dropped[which] = none
      }
      :reload => {
        tab.reload()
        showing[which] = last_turned_to
        dropped[which] = none
      }
    }

    for i, watched in tabs {
      expect beat(watched) == model[showing[i]].beat()
      expect status(watched).contains("bring back") == (dropped[i] is not none)
      expect watched.attribute(css(".trail"), "points")
        == model[showing[i]].trail.map(square => center(square).text()).join(" ")
    }
  }
}

test "two tabs that keep changing the leader agree on the file, the route and the offer" {
  set_time_limit(240s)
  var dice = random.new(each(1, 2, 3))
  tabs = [open_tab("/"), open_tab("/")]
  for tab in tabs { turn_to(tab, "Two Fountains") }
  files = [
    ("Kwesi", "1. Kwesi, 2. Marisol, 3. Odile"),
    ("Marisol", "1. Marisol, 2. Kwesi, 3. Odile"),
    ("Odile", "1. Odile, 2. Kwesi, 3. Marisol"),
  ]

  // Plate XI begins with four steps east, under the open sky.
  var leading = 0, steps = 0, dropped = [0, 0]
  for _ in 0..40 {
    which = dice.below(2)
    tab = tabs[which]
    match dice.below(6) {
      0 => {
        lead(tab, "e")
        if steps < 4 { (steps, dropped) = (steps + 1, [0, 0]) }
      }
      1 => {
        tab.press("z")
        steps = if dropped[which] > 0 { dropped[which] } else { max(steps - 1, 0) }
        dropped[which] = 0
      }
      2 => {
        tab.press("r")
        if steps > 0 { dropped[which] = steps }
        steps = 0
      }
      3 => {
        tab.reload()
        dropped[which] = 0
      }
      else => {
        asked = (leading + 1 + dice.below(2)) % 3
        expect tab.is_disabled("Let {files[asked].0} lead") == (steps > 0)
        if steps == 0 {
          tab.click("Let {files[asked].0} lead")
          (leading, dropped) = (asked, [0, 0])
        }
      }
    }

    for i, watched in tabs {
      expect file(watched) == files[leading].1 and beat(watched) == steps + 1
      expect status(watched).contains("bring back") == (dropped[i] > 0)
    }
  }
}
