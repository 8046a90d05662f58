import random
import test_tabs { BrowserTab, css, open_tab }
import ./plates { plates }
import ./playing { lead, letters, open_plate, status, turn_to }
import ./rules/grid { Direction }
import ./rules/roads { distances_by_every_road }

with test_tabs

const no_road = "No road from here reaches one in time."
const no_promise = "Being in time for one wire doesn’t promise a way home."

// What the count says of the squares that need this pose.
fn legend(tab: BrowserTab, mark: Str) -> Text { tab.texts(css(".key .needs-{mark}")).join(" ") }

test "the count shows how far off a low wire has to be" {
  tab = open_tab("/")
  expect tab.texts(css(".column.needs-bow")) == ["2"]
  expect tab.texts(css(".key li"))
    == ["A high wire. Anyone passes, on any beat.", "Needs a bow. The timing is right in 2 steps."]

  // Kwesi is a square behind, so he bows two, six and ten squares ahead of Odile.
  expect tab.attribute(css(".contour.wears-kwesi polyline"), "points")
    == "69,0 92,8 115,0 138,0 161,0 184,8 207,0 230,0 253,0 276,8 299,0 322,0"
  lead(tab, "eee")
  expect tab.count(css(".column.needs-bow")) == 0
  expect tab.texts(css(".key .needs-bow"))
    == ["Needs a bow. No road from here reaches one in time."]
}

test "the count names only the distances that a road can give" {
  set_time_limit(120s)
  (title, route, mark, words) = each(
    ("Beside the Pole", "", "bow", "The timing is right in 2 steps."),
    ("Beside the Pole", "e", "bow", "The timing is right in 1 step."),
    ("A Turn Around the Fountain", "", "bow", "The timing is right in 14 or 26 steps."),
    ("The Long Bow", "", "bow", "The timing is right in 9 or 14 steps."),
    ("The Long Bow", "", "sweep", no_road),
    ("Three Lines Low", "", "bow", "The timing is right in 7 or 21 steps."),
    ("Three Lines Low", "", "sweep", "The timing is right in 26 or 62 steps."),
    ("Last Lap", "neess", "bow", "The timing is right in 96 or 120 steps."),
  )
  tab = open_plate(title)
  lead(tab, route)
  expect legend(tab, mark) == "Needs a {mark}. {words}"
}

// Everything that the count says under its chart, in order.
fn lines(tab: BrowserTab) -> List<Text> { tab.texts(css(".count li, .count p")) }

test "a distance that leads nowhere isn't given as advice" {
  tab = open_tab("/?street=grand-1")
  expect legend(tab, "bow") == "Needs a bow. The timing is right in 3 or 13 steps."
  expect lines(tab).last() == no_promise
  tab.click("Hint")
  expect status(tab).ends_with("in 52 steps.")
  lead(tab, "sse")
  expect legend(tab, "bow") == "Needs a bow. {no_road}" and not lines(tab).has(no_promise)
}

test "the count says once that it promises no way home, and not after the arch" {
  tab = open_tab("/")
  expect lines(tab)[1..] == ["Needs a bow. The timing is right in 2 steps.", no_promise]
  lead(tab, "eeeeeeennnwwn")
  expect lines(tab)[1..] == ["Needs a bow."]
  turn_to(tab, "Three Lines Low")
  expect lines(tab)[1..] == [
    "Needs a bow. The timing is right in 7 or 21 steps.",
    "Needs a sweep. The timing is right in 26 or 62 steps.",
    no_promise,
  ]
}

test "the count follows a step past the last turning, and its undo" {
  tab = open_tab("/")
  tab.click("Next plate")
  lead(tab, "eeee")
  expect legend(tab, "bow") == "Needs a bow. The timing is right in 10 or 34 steps."
  lead(tab, "e")
  expect legend(tab, "bow") == "Needs a bow. {no_road}"
  tab.click("Undo")
  expect legend(tab, "bow") == "Needs a bow. The timing is right in 10 or 34 steps."
}

test "a file that can't time a sweep is told so, whatever the roads" {
  tab = open_plate("The Four Bridges")
  expect legend(tab, "sweep") == "Needs a sweep, which this file can’t time."
}

test "a mark that can't be timed comes before the caution, and still says so at the arch" {
  tab = open_plate("The Four Bridges")
  cannot_time = "Needs a sweep, which this file can’t time."
  expect lines(tab)
    == ["Needs a bow. The timing is right in 8 or 20 steps.", cannot_time, no_promise]
  lead(tab, "nnnneeseeneeesswsseeeene")
  expect lines(tab) == ["Needs a bow.", cannot_time]
}

test "once the leader has arrived, the count only explains the marks" {
  tab = open_tab("/")
  lead(tab, "eeeeeeennnwwn")
  expect tab.texts(css(".key li")) == ["A high wire. Anyone passes, on any beat.", "Needs a bow."]
  expect tab.count(css(".chart")) == 0
  tab.click("Undo")
  expect legend(tab, "bow") == "Needs a bow. {no_road}" and tab.count(css(".chart")) == 1
}

// The words are worked out from the distances alone, so they can't tell whether there's a way home.
test "wherever a player wanders, a distance is a timing, and comes with the caution" {
  set_time_limit(120s)
  index = each(0..plates.size)
  tab = open_plate(plates[index].title)
  var dice = random.new(index), procession = plates[index].puzzle.opening
  for _ in 0..20 {
    var names_a_distance = false
    for needed in [Pose.bow, :sweep] {
      (said, found) = (legend(tab, needed.name), distances_by_every_road(procession, needed))
      if found.is_empty() {
        expect not said.bytes.any(byte => byte.is_digit())
      } else {
        steps = found.map(n => "{n}").join(" or ") + if found == [1] { " step" } else { " steps" }
        expect said == "Needs a {needed.name}. The timing is right in {steps}."
        names_a_distance = true
      }
    }

    marks = tab.texts(css(".key li"))
    expect lines(tab) == if names_a_distance { marks + [no_promise] } else { marks }
    ways = Direction.all.filter(way => procession.is_open(way))
    if ways.is_empty() { break }
    way = ways[dice.below(ways.size)]
    _ = procession.step(way)
    lead(tab, letters([way]))
  }
}
