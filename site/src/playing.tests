// What the page tests share: ways to play the game, and to read back what it shows.
import json { Json }
import test_tabs { BrowserTab, css, open_blank_tab, open_tab, wait }
import ./plates { Plate, plates }
import ./rules/dancers { Dancer, Pose }
import ./rules/grid { Direction }

// Every frame has to be run, so a low rate keeps a test quick.
pub fn open_plate(title: Str, frame_rate: Int = 10) -> BrowserTab {
  tab = open_tab("/")
  tab.set_frame_rate(frame_rate)
  turn_to(tab, title)
  tab
}

pub fn first_plate_with(dancer: Dancer) -> Plate {
  plates.first_where(plate => plate.puzzle.opening.level.troupe.has(dancer))
    else panic("everyone dances somewhere")
}

pub fn open_touch_screen(width: Int, height: Int) -> BrowserTab {
  tab = open_blank_tab()
  tab.add_touch_screen()
  tab.resize(width, height)
  tab.visit("/")
  tab.set_frame_rate(10)
  tab
}

// The tests write a route in the letters n, e, s and w.
pub fn letters(route: [Direction]) -> Text { route.map(way => Text(way.name[..1])).join("") }

pub fn directions(route: Str) -> List<Direction> {
  route.bytes.map(letter => {
    Direction.all.first_where(way => way.name[0] == letter) else panic("that's no direction")
  })
}

// Presses an arrow key for each step.
pub fn lead(tab: BrowserTab, route: Str) {
  for way in directions(route) {
    tab.press(match way {
      :north => "up"
      :east => "right"
      :south => "down"
      :west => "left"
    })
  }
}

pub fn beat(tab: BrowserTab) -> Int? { tab.texts(css(".beat b"))[0].to_int() }

pub fn status(tab: BrowserTab) -> Text { tab.texts(css(".controls [role=status]"))[0] }

// The commentary on a finish that can't be bettered.
pub fn quickest(beats: Int) -> Text {
  "Everyone is through in {beats} beats, and nobody changed a step. There’s no quicker way."
}

// Asks for a hint, and reads the number of steps in it.
pub fn hinted_steps(tab: BrowserTab) -> Int {
  tab.click("Hint")
  status(tab).words().list().filter_map(word => word.to_int())[0]
}

// Where a dancer is drawn, once they've come to rest.
pub fn drawn_at(tab: BrowserTab, name: Str) -> Text? {
  wait(2s)
  tab.attribute(css(".dancer.{name}"), "transform")
}

// How far a figure should lean in each pose, in degrees.
pub table lean(pose: Pose) -> F64 {
  :tall  => 0.0
  :bow   => 63.0
  :sweep => 74.0
}

pub fn numbers(text: Str) -> List<F64> {
  text.words().list().map(word => word.to_float() else panic("this number can't be read"))
}

// The same number as an Int, once it has been rounded.
pub fn whole(rounded: F64) -> Int { rounded.to_int() else panic("it should be a number") }

// The steps of an element's transform, in the order that they're written, such as ("rotate", [63]).
pub fn transform_of(tab: BrowserTab, selector: Str) -> List<(Text, List<F64>)> {
  transform = tab.attribute(css(selector), "transform") else ""
  transform.split(')').list().filter_map(step => {
    (name, arguments) = step.trim().cut('(')
    some((Text(name), numbers(try arguments)))
  })
}

pub fn position_of(tab: BrowserTab, selector: Str) -> (F64, F64)? {
  [("translate", [x, y])] = transform_of(tab, selector) else return none
  (x, y)
}

// How far the figure inside an element leans, in degrees.
pub fn lean_of(tab: BrowserTab, selector: Str) -> F64? {
  [_, ("rotate", [degrees])] = transform_of(tab, "{selector} .torso") else return none
  degrees
}

// The pose of the figure inside an element, or none if it's between two.
pub fn pose_of(tab: BrowserTab, selector: Str) -> Pose? {
  degrees = try lean_of(tab, selector)
  Pose.all.first_where(pose => lean(pose) == degrees)
}

// Where a square should be drawn.
pub fn spot(column: Int, row: Int) -> Text { "translate({column * 64 - row * 19}.0 {row * 54}.0)" }

pub fn turn_to(tab: BrowserTab, title: Str) {
  tab.click("All plates")
  tab.click(css(".entry i", text: title))
}

// Types a street's number in the list. Its grade is written as the list writes it.
pub fn turn_to_street(tab: BrowserTab, grade: Str, number: Int) {
  tab.click("All plates")
  tab.type("{grade} number", "{number}")
  tab.press("enter")
}

// Which plate or street is open, as in "Plate II" or "Lively 40".
pub fn shown_folio(tab: BrowserTab) -> Text { tab.texts(css(".numeral"))[0].cut('.').0 }

// The margin's order, as in "1. Odile, 2. Teo".
pub fn file(tab: BrowserTab) -> Text {
  tab.texts(css(".study h3")).map(heading => Text(heading.cut(',').0)).join(", ")
}

// The saved format, written apart from notebook.stet's so that a change there is noticed.
data Save is Json {
  bookmark: Text?,
  routes: Map<Text, List<Text>>?,
  leaders: Map<Text, Text>?,
  best_beats: Map<Text, Int>?,
}

// Saves as another tab would. Each list goes by plates' and streets' keys. Whatever isn't given is
// left out, as it would be by an older page.
pub fn store_save(
  tab: BrowserTab,
  bookmark: Text? = none,
  routes: List<(Text, Text)> = [],
  leaders: List<(Text, Text)> = [],
  best_beats: List<(Text, Int)> = [],
) {
  named = routes.map(((key, route)) => (key, directions(route).map(way => Text(way.name))))
  save = Save {
    bookmark,
    routes: field(named),
    leaders: field(leaders),
    best_beats: field(best_beats),
  }

  tab.store(:local, "low-wires", json.encode(save))
}

fn field<T: Copy>(entries: [(Text, T)]) -> Map<Text, T>? {
  if entries.is_empty() { none } else { Map.of(entries, entry => entry) }
}

pub fn stored_save(tab: BrowserTab) -> Text? { tab.stored(:local, "low-wires") }
