import test_tabs { css, open_tab }
import ./plates { plates }
import ./playing {
  beat, drawn_at, file, lead, letters, open_plate, quickest, shown_folio, spot, status, store_save,
  stored_save,
}

with test_tabs

test "the open plate and each route outlast a reload" {
  tab = open_tab("/")
  lead(tab, "eee")
  tab.click("Next plate")
  lead(tab, "eenn")
  tab.click("Undo")
  tab.reload()
  expect beat(tab) == 4 and drawn_at(tab, "odile") == spot(3, 2)
  tab.click("Previous plate")
  tab.click("Undo")
  expect beat(tab) == 3 and drawn_at(tab, "odile") == spot(4, 4)
}

test "a finished route that goes all four ways comes back whole, and can be undone" {
  tab = open_tab("/")
  tab.click("Next plate")
  lead(tab, "eeeennwwsseeeeeee")
  tab.reload()
  expect status(tab) == quickest(18)
  for _ in 0..9 { tab.press("z") }
  expect beat(tab) == 9
  expect drawn_at(tab, "odile") == spot(3, 1) and drawn_at(tab, "kwesi") == spot(4, 1)
}

test "the list keeps the earliest finish, even after a slower one" {
  set_time_limit(120s)
  tab = open_tab("/")
  slower = "eeeennwwsseennwwsseennwwsseennwwsseeeeeee"
  tab.click("Next plate")
  var standings = List<Text>()
  for way in [slower, "eeeennwwsseeeeeee", slower] {
    lead(tab, way)
    tab.click("Start over")
    tab.click("All plates")
    expect tab.texts(css(".standing"))[0] == "Not yet danced"
    standings.push(tab.texts(css(".standing"))[1])
    tab.click("Close")
  }

  expect standings
    == ["Danced in 42 beats", "✦ Danced in 18, the fewest", "✦ Danced in 18, the fewest"]
}

test "a saved route can't take anyone through a wire" {
  tab = open_tab("/")
  store_save(tab, "XL", routes: [("I", "eeeeennnn")])
  tab.reload()
  expect beat(tab) == 7
}

test "the game plays on when its notes can't be read or written" {
  tab = open_tab("/")
  tab.store(:local, "low-wires", "smudged")
  tab.set_storage_full(true)
  tab.reload()
  tab.click("Next plate")
  lead(tab, "ee")
  expect beat(tab) == 3 and drawn_at(tab, "odile") == spot(3, 3)
}

test "undoing or starting over on beat 1 saves nothing" {
  tab = open_tab("/")
  tab.press(each("z", "r"))
  expect stored_save(tab) is none
}

test "a browser that was saved before there were new streets opens as it was left" {
  tab = open_tab("/")
  last_lap = letters(plates[11].puzzle.solution.route())
  store_save(tab, "II", routes: [("XII", last_lap), ("II", "eeee")], best_beats: [("XII", 48)])
  tab.reload()
  expect shown_folio(tab) == "Plate II" and beat(tab) == 5
  tab.click("All plates")
  expect tab.texts(css(".standing"))[11] == "✦ Danced in 48, the fewest"
  tab.click(css(".entry i", text: "Last Lap"))
  tab.click("On to the list")
  expect tab.is_focused("Dance Gentle 1")
}

test "a browser that was saved before leaders could change opens with the usual one" {
  tab = open_tab("/")
  old_save = `{"bookmark":"III","routes":{"III":["east","east","north","east"]},"best_beats":{}}`
  tab.store(:local, "low-wires", old_save)
  tab.reload()
  expect beat(tab) == 5 and file(tab) == "1. Odile, 2. Teo" and drawn_at(tab, "odile") == spot(4, 5)
}

test "a save names the leader, unless it's the usual one" {
  tab = open_plate("The Sea Fan’s Sweep")
  tab.click("Let Marisol lead")
  lead(tab, "ne")
  expect stored_save(tab)
    == `{"bookmark":"V","routes":{"V":["north","east"]},"leaders":{"V":"marisol"},"best_beats":{}}`
  tab.click("Start over")
  tab.click("Let Odile lead")
  expect stored_save(tab) == `{"bookmark":"V","routes":{"V":[]},"leaders":{},"best_beats":{}}`
}

test "a route is opened behind its leader, and stays with them" {
  tab = open_tab("/")
  store_save(tab, "III", routes: [("III", "ee")], leaders: [("III", "teo")])
  tab.reload()
  lead(tab, "n")
  tab.reload()
  expect beat(tab) == 4 and file(tab) == "1. Teo, 2. Odile"
  expect drawn_at(tab, "teo") == spot(3, 5) and drawn_at(tab, "odile") == spot(3, 6)
}

test "a saved leader who has no way through, or isn't in the file, gives way to the usual one" {
  tab = open_tab("/")
  store_save(tab, leaders: [("I", each("kwesi", "teo", "nobody"))])
  if each(false, true) { tab.reload() }
  expect file(tab) == "1. Odile, 2. Kwesi, 3. Marisol"
  lead(tab, "eeeeeeennnwwn")
  tab.click("All plates")
  expect tab.texts(css(".standing"))[0] == "✦ Danced in 14, the fewest"
}
