import test_tabs { css, open_tab, wait }
import ./playing { beat, drawn_at, lead, open_plate, pose_of, spot, status, turn_to }
import ./rules/dancers { Pose }

with test_tabs

test "each wire is drawn at its height, and the squares under it are marked" {
  tab = open_tab("/")
  expect tab.texts(css(".crossing.needs-bow")) == ["3.4 m", "3.6 m"]
  expect tab.texts(css(".crossing.needs-tall")) == ["4.4 m"]
  expect tab.attribute(css(".needs-tall .bead"), "cy") == "-108.75"
  expect tab.count(css(`.wire[d="M218.0 -32.0Q180.0 176.0 142.0 184.0"]`)) == 1
}

test "the margin studies each dancer's costume and steps, in the order of the file" {
  tab = open_tab("/")
  expect tab.texts(css(".study h3")) == [
    "1. Odile, as the Scarlet Ibis",
    "2. Kwesi, as the Blue Emperor",
    "3. Marisol, as the Sea Fan",
  ]
  expect tab.texts(css(".wears-kwesi .cycle li")) == ["tall", "tall", "tall", "bow"]
  expect tab.texts(css(".wears-marisol .cycle li")) == ["tall", "tall", "tall", "sweep", "sweep"]
}

test "the margin's words agree with each dancer's steps" {
  (title, name, words, steps) = each(
    ("Hummingbird Corner", "odile", "Bows on every third beat.", "tall tall bow"),
    ("Hummingbird Corner", "teo", "Bows on every second beat.", "tall bow"),
    ("Last Lap", "kwesi", "Bows on every fourth beat.", "tall tall tall bow"),
    ("Last Lap", "marisol", "Sweeps low for two beats in five.", "tall tall tall sweep sweep"),
    ("The Long Bow", "imani", "Rolls down and up again in four.", "tall bow sweep bow"),
    ("The Long Bow", "anselm", "Sinks, holds and rises in six.", "tall tall bow sweep sweep bow"),
  )
  tab = open_plate(title)
  expect tab.has_text(css(".study.wears-{name} p"), words)
  expect tab.texts(css(".wears-{name} .cycle li")).join(" ") == steps
}

test "the keys, the compass and the marked squares each lead the file on by a beat" {
  tab = open_tab("/")
  tab.press("right")
  tab.click("Step east")
  expect status(tab) == "Odile passes under the wire, bowing."
  tab.click(css(".next.east"))
  expect status(tab) == "Kwesi passes under the wire, bowing."
  expect beat(tab) == 4 and tab.count(css(".next")) == 1
  expect drawn_at(tab, "odile") == spot(5, 4) and drawn_at(tab, "marisol") == spot(3, 4)
}

test "the road and the compass offer every way on, even one that a wire would refuse" {
  (route, ways) = each(
    ("", "east"),
    ("eeeee", "north east"),
    ("eeeeen", "north"),
    ("eeeeeeennn", "west"),
    ("eeeeeeennnwwn", ""),
  )
  tab = open_tab("/")
  lead(tab, route)
  for way in ["north", "east", "south", "west"] {
    expect (tab.count(css(".next.{way}")) == 1) == ways.contains(way)
    expect (tab.count(css(".compass .{way}.closed")) == 0) == ways.contains(way)
  }
}

test "undo restores the beat and the poses along with the positions" {
  tab = open_tab("/")
  expect tab.is_disabled("Undo")
  lead(tab, "eee")
  expect tab.texts(css(".cycle [aria-current]")) == ["tall", "bow", "sweep"]
  tab.click("Undo")
  expect beat(tab) == 3 and tab.texts(css(".cycle [aria-current]")) == ["bow", "tall", "tall"]
  expect drawn_at(tab, "odile") == spot(4, 4) and drawn_at(tab, "marisol") == spot(2, 4)
  key = each("z", "backspace", "ctrl+z")
  for _ in 0..4 { tab.press(key) }
  expect beat(tab) == 1 and drawn_at(tab, "odile") == spot(2, 4)
}

test "starting over goes back to the first beat" {
  tab = open_tab("/")
  lead(tab, "eeee")
  tab.click("Start over")
  expect beat(tab) == 1 and drawn_at(tab, "odile") == spot(2, 4)
}

test "a step off the street or back along the file is explained, and takes no beat" {
  tab = open_tab("/")
  lead(tab, "n")
  expect status(tab) == "There’s no street to the north."
  lead(tab, "w")
  expect status(tab) == "The file never turns back on itself, but you can undo a step."
  expect beat(tab) == 1
}

test "a refused step says who wouldn't clear, and nobody moves" {
  tab = open_tab("/")
  lead(tab, "eeeeennn")
  expect status(tab)
    == "Odile would be standing tall at 4.0 m, where the wire hangs at 3.4 m. "
      + "Undo, and come to it on another beat."
  expect beat(tab) == 7 and drawn_at(tab, "odile") == spot(7, 3)
}

test "a refused step is sketched until the next move" {
  tab = open_tab("/")
  lead(tab, "eeeeenn")
  expect tab.texts(css(".sketch")) == ["Odile"]
  expect tab.attribute(css(".sketch .limit"), "d") == "M-40 -83.75h80"
  expect tab.texts(css(".too-tall h3")) == ["1. Odile, as the Scarlet Ibis"]
  tab.click("Undo")
  expect tab.count(css(".sketch")) == 0 and tab.count(css(".too-tall")) == 0
}

test "dancers glide between squares, unless the player has asked for less motion" {
  is_reduced = each(false, true)
  tab = open_tab("/")
  tab.set_reduced_motion(is_reduced)
  lead(tab, "e")
  wait(150ms)
  midway = tab.attribute(css(".dancer.odile"), "transform")
  expect midway != spot(2, 4) and (midway == spot(3, 4)) == is_reduced
}

test "the picture catches up with a player who changes their mind in mid-stride" {
  tab = open_tab("/")
  lead(tab, "eeeeeee")
  wait(1s)
  tab.press("z")
  tab.press("z")
  wait(50ms)
  lead(tab, "n")
  expect tab.attribute(css(".dancer.odile"), "transform") == spot(7, 4)
  expect drawn_at(tab, "odile") == spot(7, 3) and drawn_at(tab, "kwesi") == spot(7, 4)
}

test "the count shows how far off a low wire has to be" {
  tab = open_tab("/")
  expect tab.texts(css(".column.needs-bow")) == ["2"]
  expect tab.texts(css(".key li"))
    == ["A high wire. Anyone passes, on any beat.", "Needs a bow. The timing is right in 2 steps."]

  // Kwesi is a square behind, so he bows two, six and ten squares ahead of Odile.
  expect tab.attribute(css(".contour.wears-kwesi polyline"), "points")
    == "69,0 92,8 115,0 138,0 161,0 184,8 207,0 230,0 253,0 276,8 299,0 322,0"
  lead(tab, "eee")
  expect tab.count(css(".column.needs-bow")) == 0
  expect tab.texts(css(".key .needs-bow"))
    == ["Needs a bow. No road from here reaches one in time."]
}

test "a hint marks the next step, or says how far to undo" {
  tab = open_tab("/")
  lead(tab, "eeeeen")
  tab.click("Hint")
  expect status(tab) == "There’s no way through from here. Undo 1 step."
  tab.press("z")
  tab.press("h")
  expect status(tab) == "Go east. From here, the arch can be reached in 8 steps."
  tab.click(css(".hinted"))
  expect drawn_at(tab, "odile") == spot(8, 4) and tab.count(css(".hinted")) == 0
}

test "the steel pan is off until it's asked for, and the dance goes on with it" {
  tab = open_tab("/")
  expect tab.attribute("Steel pan", "aria-pressed") == "false"
  tab.click("Steel pan")
  lead(tab, "eee")
  expect tab.attribute("Steel pan", "aria-pressed") == "true"
  expect drawn_at(tab, "odile") == spot(5, 4)
}

test "the help gives each pose's height, and leaves the game as it was" {
  tab = open_tab("/")
  lead(tab, "e")
  tab.click("How to play")
  expect tab.texts(css(".preface text")) == ["tall, 4.0 m", "bow, 3.2 m", "sweep, 2.4 m"]
  expect tab.has_text(css(".preface"), "On beat 1, you can let another dancer lead")
  tab.press("r")
  tab.click("Close")
  expect beat(tab) == 2 and tab.count(css(".preface")) == 0
}

test "the picture is described in words" {
  tab = open_tab("/")
  lead(tab, "e")
  expect tab.attribute(css(".street"), "aria-label")
    == "A Carnival street. The leader is at column 4, row 5, and the arch is at column 8, row 1. "
      + "The road leads east, under a wire at 3.6\u{a0}m."
}

test "each dancer in the street is drawn in their pose for the beat" {
  tab = open_tab("/")
  lead(tab, "eee")
  wait(2s)
  (name, pose) = each(("odile", Pose.tall), ("kwesi", Pose.bow), ("marisol", Pose.sweep))
  expect pose_of(tab, ".dancer.{name}") == pose
}

test "the largest plate fits a phone" {
  tab = open_tab("/")
  tab.resize(340, 700)
  turn_to(tab, "Last Lap")
  tab.click("Step north")
  expect beat(tab) == 2 and not tab.overflows_horizontally(css("html"))
}

test "pressing things at random never breaks the page" {
  set_time_limit(120s)
  tab = open_tab("/")
  tab.set_frame_rate(10)
  tab.run_random_steps(150)
}
