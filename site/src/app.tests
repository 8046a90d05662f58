import test_tabs { css, open_tab }
import ./playing { beat, drawn_at, lead, quickest, spot, status }

with test_tabs

test "the steel pan is off until it's asked for, and the dance goes on with it" {
  tab = open_tab("/")
  expect tab.attribute("Steel pan", "aria-pressed") == "false"
  tab.click("Steel pan")
  lead(tab, "eee")
  expect tab.attribute("Steel pan", "aria-pressed") == "true"
  expect drawn_at(tab, "odile") == spot(5, 4)
}

test "the help gives each pose's height, and leaves the game as it was" {
  tab = open_tab("/")
  lead(tab, "e")
  tab.click("How to play")
  expect tab.texts(css(".preface text")) == ["tall, 4.0 m", "bow, 3.2 m", "sweep, 2.4 m"]
  expect tab.has_text(css(".preface"), "On beat 1, you can let another dancer lead")
  tab.press("r")
  tab.click("Close")
  expect beat(tab) == 2 and tab.count(css(".preface")) == 0
}

test "pressing things at random never breaks the page" {
  set_time_limit(120s)
  tab = open_tab("/")
  tab.set_frame_rate(10)
  tab.run_random_steps(150)
}

test "the game in README.md goes as it's shown" {
  tab = open_tab("/")
  refusal = "Odile would be standing tall at 4.0 m, where the wire hangs at 3.4 m. "
    + "Undo, and come to it on another beat."
  rows: List<(Text, Int, Text)> = [
    ("right right", 3, "Odile passes under the wire, bowing."),
    ("right right right up", 7, "The procession dances on."),
    ("up", 7, refusal),
    ("z", 6, "The procession dances on."),
    ("right right up up", 10, "Odile passes under the wire, standing tall."),
    ("up left left up", 14, quickest(14)),
  ]
  for (pressed, count, commentary) in rows {
    for key in pressed.words() { tab.press(key) }
    expect beat(tab) == count and status(tab) == commentary
  }
}
