import test_tabs { BrowserTab, css, open_blank_tab, wait }
import ./rules/dancers { Pose }
import ./rules/grid { Direction }

pub fn open_touch_screen(width: Int, height: Int) -> BrowserTab {
  tab = open_blank_tab()
  tab.add_touch_screen()
  tab.resize(width, height)
  tab.visit("/")
  tab.set_frame_rate(10)
  tab
}

// Presses an arrow key for each of the letters n, e, s and w.
pub fn lead(tab: BrowserTab, route: Str) {
  for letter in route.bytes {
    tab.press(match letter {
      'n' => "up"
      'e' => "right"
      's' => "down"
      else => "left"
    })
  }
}

pub fn beat(tab: BrowserTab) -> Int? { tab.texts(css(".beat b"))[0].to_int() }

pub fn status(tab: BrowserTab) -> Text { tab.texts(css(".controls [role=status]"))[0] }

// Where a dancer is drawn, once they've come to rest.
pub fn drawn_at(tab: BrowserTab, name: Str) -> Text? {
  wait(2s)
  tab.attribute(css(".dancer.{name}"), "transform")
}

// How far a figure should lean in each pose, in degrees.
pub table lean(pose: Pose) -> F64 {
  :tall  => 0.0
  :bow   => 63.0
  :sweep => 74.0
}

// The pose of the figure inside an element, or none if it's between two.
pub fn pose_of(tab: BrowserTab, selector: Str) -> Pose? {
  torso = try tab.attribute(css("{selector} .torso"), "transform")
  Pose.all.first_where(pose => torso.ends_with("rotate({lean(pose)})"))
}

// Where a square should be drawn.
pub fn spot(column: Int, row: Int) -> Text { "translate({column * 64 - row * 19}.0 {row * 54}.0)" }

pub fn turn_to(tab: BrowserTab, title: Str) {
  tab.click("All plates")
  tab.click(css(".entry i", text: title))
}

// Types a street's number in the list. Its grade is written as the list writes it.
pub fn turn_to_street(tab: BrowserTab, grade: Str, number: Int) {
  tab.click("All plates")
  tab.type("{grade} number", "{number}")
  tab.press("enter")
}

// Which plate or street is open, as in "Plate II" or "Lively 40".
pub fn open_folio(tab: BrowserTab) -> Text { tab.texts(css(".numeral"))[0].cut('.').0 }

// The margin's order, as in "1. Odile, 2. Teo".
pub fn file(tab: BrowserTab) -> Text {
  tab.texts(css(".study h3")).map(heading => Text(heading.cut(',').0)).join(", ")
}

// A route in the letters that `lead` takes.
pub fn letters(route: [Direction]) -> Text { route.map(way => Text(way.name[..1])).join("") }
