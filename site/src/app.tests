import test_tabs { css, open_tab }
import ./playing { beat, drawn_at, lead, spot }

with test_tabs

test "the steel pan is off until it's asked for, and the dance goes on with it" {
  tab = open_tab("/")
  expect tab.attribute("Steel pan", "aria-pressed") == "false"
  tab.click("Steel pan")
  lead(tab, "eee")
  expect tab.attribute("Steel pan", "aria-pressed") == "true"
  expect drawn_at(tab, "odile") == spot(5, 4)
}

test "the help gives each pose's height, and leaves the game as it was" {
  tab = open_tab("/")
  lead(tab, "e")
  tab.click("How to play")
  expect tab.texts(css(".preface text")) == ["tall, 4.0 m", "bow, 3.2 m", "sweep, 2.4 m"]
  expect tab.has_text(css(".preface"), "On beat 1, you can let another dancer lead")
  tab.press("r")
  tab.click("Close")
  expect beat(tab) == 2 and tab.count(css(".preface")) == 0
}

test "pressing things at random never breaks the page" {
  set_time_limit(120s)
  tab = open_tab("/")
  tab.set_frame_rate(10)
  tab.run_random_steps(150)
}
