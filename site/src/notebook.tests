import random
import test_tabs { css, open_tab }
import ./art/projection { center }
import ./plates { plates }
import ./playing {
  beat, drawn_at, file, lead, letters, open_folio, open_plate, quickest, spot, status, store_save,
  stored_save, turn_to,
}
import ./rules/procession { Procession }

with test_tabs

test "the open plate and each route outlast a reload" {
  tab = open_tab("/")
  lead(tab, "eee")
  tab.click("Next plate")
  lead(tab, "eenn")
  tab.click("Undo")
  tab.reload()
  expect beat(tab) == 4 and drawn_at(tab, "odile") == spot(3, 2)
  tab.click("Previous plate")
  tab.click("Undo")
  expect beat(tab) == 3 and drawn_at(tab, "odile") == spot(4, 4)
}

test "a finished route that goes all four ways comes back whole, and can be undone" {
  tab = open_tab("/")
  tab.click("Next plate")
  lead(tab, "eeeennwwsseeeeeee")
  tab.reload()
  expect status(tab) == quickest(18)
  for _ in 0..9 { tab.press("z") }
  expect beat(tab) == 9
  expect drawn_at(tab, "odile") == spot(3, 1) and drawn_at(tab, "kwesi") == spot(4, 1)
}

test "the list keeps the earliest finish, even after a slower one" {
  set_time_limit(120s)
  tab = open_tab("/")
  slower = "eeeennwwsseennwwsseennwwsseennwwsseeeeeee"
  tab.click("Next plate")
  var standings = List<Text>()
  for way in [slower, "eeeennwwsseeeeeee", slower] {
    lead(tab, way)
    tab.click("Start over")
    tab.click("All plates")
    expect tab.texts(css(".standing"))[0] == "Not yet danced"
    standings.push(tab.texts(css(".standing"))[1])
    tab.click("Close")
  }

  expect standings
    == ["Danced in 42 beats", "✦ Danced in 18, the fewest", "✦ Danced in 18, the fewest"]
}

test "a saved route can't take anyone through a wire" {
  tab = open_tab("/")
  store_save(tab, "XL", routes: [("I", "eeeeennnn")])
  tab.reload()
  expect beat(tab) == 7
}

test "the game plays on when its notes can't be read or written" {
  tab = open_tab("/")
  tab.store(:local, "low-wires", "smudged")
  tab.set_storage_full(true)
  tab.reload()
  tab.click("Next plate")
  lead(tab, "ee")
  expect beat(tab) == 3 and drawn_at(tab, "odile") == spot(3, 3)
}

test "two tabs on different plates both keep their routes" {
  (first, second) = (open_tab("/"), open_tab("/"))
  second.click("Next plate")
  lead(first, "e")
  lead(second, "eee")
  lead(first, "e")
  first.click("Next plate")
  second.click("Previous plate")
  expect beat(first) == 4 and beat(second) == 3
}

test "a key that moves nobody doesn't replace another tab's route" {
  (busy, idle) = (open_tab("/"), open_tab("/"))
  lead(busy, "eee")
  idle.press(each("up", "h"))
  busy.reload()
  expect beat(busy) == 4
}

test "undoing or starting over on beat 1 saves nothing" {
  tab = open_tab("/")
  tab.press(each("z", "r"))
  expect stored_save(tab) is none
}

test "a step in a tab that was left open doesn't erase the route from another" {
  (busy, idle) = (open_tab("/"), open_tab("/"))
  lead(busy, "eeeeee")
  lead(idle, "e")
  busy.reload()
  expect beat(busy) == 8
}

test "a move on another plate doesn't disturb this one" {
  (thinking, other) = (open_tab("/"), open_tab("/"))
  lead(thinking, "eeeeenn")
  other.click("Next plate")
  lead(other, "e")
  expect thinking.texts(css(".sketch")) == ["Odile"]
}

test "steps that couldn't be saved outlast another tab's save" {
  tab = open_tab("/")
  tab.set_storage_full(true)
  lead(tab, "eee")
  tab.set_storage_full(false)
  store_save(tab, "II")
  expect beat(tab) == 4
}

test "a browser that was saved before there were new streets opens as it was left" {
  tab = open_tab("/")
  last_lap = letters(plates[11].puzzle.solution.route())
  store_save(tab, "II", routes: [("XII", last_lap), ("II", "eeee")], best_beats: [("XII", 48)])
  tab.reload()
  expect open_folio(tab) == "Plate II" and beat(tab) == 5
  tab.click("All plates")
  expect tab.texts(css(".standing"))[11] == "✦ Danced in 48, the fewest"
  tab.click(css(".entry i", text: "Last Lap"))
  tab.click("On to the list")
  expect tab.is_focused("Dance Gentle 1")
}

test "a browser that was saved before leaders could change opens with the usual one" {
  tab = open_tab("/")
  old_save = `{"bookmark":"III","routes":{"III":["east","east","north","east"]},"best_beats":{}}`
  tab.store(:local, "low-wires", old_save)
  tab.reload()
  expect beat(tab) == 5 and file(tab) == "1. Odile, 2. Teo" and drawn_at(tab, "odile") == spot(4, 5)
}

test "a save names the leader, unless it's the usual one" {
  tab = open_plate("The Sea Fan’s Sweep")
  tab.click("Let Marisol lead")
  lead(tab, "ne")
  expect stored_save(tab)
    == `{"bookmark":"V","routes":{"V":["north","east"]},"leaders":{"V":"marisol"},"best_beats":{}}`
  tab.click("Start over")
  tab.click("Let Odile lead")
  expect stored_save(tab) == `{"bookmark":"V","routes":{"V":[]},"leaders":{},"best_beats":{}}`
}

test "a route is opened behind its leader, and stays with them" {
  tab = open_tab("/")
  store_save(tab, "III", routes: [("III", "ee")], leaders: [("III", "teo")])
  tab.reload()
  lead(tab, "n")
  tab.reload()
  expect beat(tab) == 4 and file(tab) == "1. Teo, 2. Odile"
  expect drawn_at(tab, "teo") == spot(3, 5) and drawn_at(tab, "odile") == spot(3, 6)
}

test "a saved leader who has no way through, or isn't in the file, gives way to the usual one" {
  tab = open_tab("/")
  store_save(tab, leaders: [("I", each("kwesi", "teo", "nobody"))])
  if each(false, true) { tab.reload() }
  expect file(tab) == "1. Odile, 2. Kwesi, 3. Marisol"
  lead(tab, "eeeeeeennnwwn")
  tab.click("All plates")
  expect tab.texts(css(".standing"))[0] == "✦ Danced in 14, the fewest"
}

type Deed = lead_on | undo | start_over | turn_plate | reload

// Opening a tab is slow, so this plays a few long games instead of many short ones.
test "each plate has one route, whichever tab it's played in" {
  set_time_limit(240s)
  var dice = random.new(each(1, 2, 3))
  tabs = [open_tab("/"), open_tab("/")]
  var model = plates[..2].map(plate => plate.puzzle.opening), showing = [0, 0], last_turned_to = 0
  var dropped: List<Procession?> = [none, none]
  for _ in 0..40 {
    which = dice.below(2)
    (tab, index) = (tabs[which], showing[which])
    match Deed.all[dice.below(Deed.all.size)] {
      :lead_on => for direction in [Direction.east, :east, :north] {
        lead(tab, letters([direction]))
        if not model[index].step(direction) { continue }
        for i in 0..2 {
          if showing[i] == index { dropped[i] = none }
        }
      }
      :undo => {
        tab.press("z")
        if dropped[which].take() is some(route) {
          model[index] = route
        } else {
          model[index].undo()
        }
      }
      :start_over => {
        tab.press("r")
        if model[index].beat() > 1 { dropped[which] = model[index] }
        model[index] = plates[index].puzzle.opening
      }
      :turn_plate => {
        tab.click(if index == 0 { "Next plate" } else { "Previous plate" })
        last_turned_to = 1 - index
        showing[which] = last_turned_to
        dropped[which] = none
      }
      :reload => {
        tab.reload()
        showing[which] = last_turned_to
        dropped[which] = none
      }
    }

    for i, watched in tabs {
      expect beat(watched) == model[showing[i]].beat()
      expect status(watched).contains("bring back") == (dropped[i] is not none)
      expect watched.attribute(css(".trail"), "points")
        == model[showing[i]].trail.map(square => center(square).text()).join(" ")
    }
  }
}

test "two tabs that keep changing the leader agree on the file, the route and the offer" {
  set_time_limit(240s)
  var dice = random.new(each(1, 2, 3))
  tabs = [open_tab("/"), open_tab("/")]
  for tab in tabs { turn_to(tab, "Two Fountains") }
  files = [
    ("Kwesi", "1. Kwesi, 2. Marisol, 3. Odile"),
    ("Marisol", "1. Marisol, 2. Kwesi, 3. Odile"),
    ("Odile", "1. Odile, 2. Kwesi, 3. Marisol"),
  ]

  // Plate XI begins with four steps east, under the open sky.
  var leading = 0, steps = 0, dropped = [0, 0]
  for _ in 0..40 {
    which = dice.below(2)
    tab = tabs[which]
    match dice.below(6) {
      0 => {
        lead(tab, "e")
        if steps < 4 { (steps, dropped) = (steps + 1, [0, 0]) }
      }
      1 => {
        tab.press("z")
        steps = if dropped[which] > 0 { dropped[which] } else { max(steps - 1, 0) }
        dropped[which] = 0
      }
      2 => {
        tab.press("r")
        if steps > 0 { dropped[which] = steps }
        steps = 0
      }
      3 => {
        tab.reload()
        dropped[which] = 0
      }
      else => {
        asked = (leading + 1 + dice.below(2)) % 3
        expect tab.is_disabled("Let {files[asked].0} lead") == (steps > 0)
        if steps == 0 {
          tab.click("Let {files[asked].0} lead")
          (leading, dropped) = (asked, [0, 0])
        }
      }
    }

    for i, watched in tabs {
      expect file(watched) == files[leading].1 and beat(watched) == steps + 1
      expect status(watched).contains("bring back") == (dropped[i] > 0)
    }
  }
}
