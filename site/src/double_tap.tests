import random
import test_tabs { BrowserTab, css, wait }
import ./plates { plates }
import ./playing {
  beat, directions, file, lead, letters, open_plate, open_touch_screen, shown_folio, status,
  turn_to,
}
import ./rules/grid { Direction }

with test_tabs

// Taps the road's arrow for each of the letters n, e, s and w.
fn tap_arrows(tab: BrowserTab, route: Str, pace: Duration) {
  for way in directions(route) {
    tab.tap(css(".next.{way.name} g"))
    wait(pace)
  }
}

test "quick taps on the road's arrows lead the file around every turn" {
  set_time_limit(120s)
  (width, height) = each((390, 800), (600, 360), (768, 1024))
  tab = open_touch_screen(width, height)
  tap_arrows(tab, "eeeeeeennnwwn", each(400ms, 250ms))
  expect status(tab).starts_with("Everyone is through in 14 beats")
}

test "a quick tap that someone wouldn't clear is refused" {
  set_time_limit(120s)
  tab = open_touch_screen(390, 800)
  tap_arrows(tab, "eeeeenn", each(400ms, 250ms))
  expect beat(tab) == 7
  expect status(tab)
    .starts_with("Odile would be standing tall at 4.0 m, where the wire hangs at 3.4 m.")
}

test "a double tap chooses a leader once" {
  tab = open_touch_screen(390, 800)
  turn_to(tab, "The Sea Fan’s Sweep")
  tab.tap("Let Marisol lead")
  wait(each(100ms, 250ms, 400ms))

  // Odile's button has come under the finger.
  tab.tap("Let Odile lead")
  expect file(tab) == "1. Marisol, 2. Odile" and beat(tab) == 1
}

type Means = key | tap_arrow | tap_square | tap_compass | click_arrow | click_compass

fn ask(tab: BrowserTab, way: Direction, means: Means) {
  match means {
    :key => lead(tab, letters([way]))
    :tap_arrow => tab.tap(css(".next.{way.name} g"))
    :tap_square => tab.tap(css(".next.{way.name} .target"))
    :tap_compass => tab.tap("Step {way.name}")
    :click_arrow => tab.click(css(".next.{way.name} g"))
    :click_compass => tab.click("Step {way.name}")
  }
}

test "every step is taken or refused as the rules say, however and however quickly it's asked" {
  set_time_limit(240s)
  habit = each(Means.all)
  var dice = random.new(Int(habit))
  plate = plates[plates.size - 1 - Int(habit)]
  (width, height) = [(390, 800), (360, 553), (600, 360), (1024, 690)][Int(habit) % 4]
  tab = open_touch_screen(width, height)
  tab.set_reduced_motion(true)
  turn_to(tab, plate.title)
  wait(1s)
  var procession = plate.puzzle.opening
  for _ in 0..30 {
    ways = Direction.all.filter(way => procession.is_open(way))
    if ways.is_empty() or (procession.beat() > 1 and dice.below(6) == 0) {
      tab.tap("Undo")
      procession.undo()
    } else {
      way = ways[dice.below(ways.size)]
      means = if dice.below(4) == 0 { Means.all[dice.below(Means.all.size)] } else { habit }

      // A way that has just been refused has only its square.
      has_arrow = tab.count(css(".next.{way.name} g")) == 1
      ask(tab, way, if has_arrow { means } else { :tap_square })
      blamed = procession.too_tall(way).size
      expect procession.step(way) == (blamed == 0) and tab.count(css(".sketch")) == blamed
    }

    expect beat(tab) == procession.beat()
    wait([0ms, 50ms, 250ms, 400ms][dice.below(4)])
  }
}

test "a double tap in the list doesn't take a step on the street behind it" {
  (title, label) = each(("Hummingbird Corner", "Plate III"), ("The Sea Fan’s Sweep", "Plate V"))
  tab = open_touch_screen(390, 800)
  turn_to(tab, title)
  arrow = tab.bounding_box(css(".next .target"))
  (x, y) = (arrow.x + arrow.width / 2.0, arrow.y + arrow.height / 2.0)
  lead(tab, "ne")
  tab.press("r")
  tab.click("All plates")

  // The plate's entry is brought over the arrow.
  entry = tab.bounding_box(css(".entry[aria-current]"))
  tab.scroll_by(css(".contents"), 0.0, entry.y + entry.height / 2.0 - y)
  wait(1s)
  list = tab.bounding_box(css(".contents"))
  tab.finger_down(css(".contents"), x - list.x, y - list.y)
  tab.finger_up()
  wait(150ms)
  tab.tap(css(".next .target"))
  expect tab.count(css(".contents")) == 0 and shown_folio(tab) == label and beat(tab) == 1
}

fn are_arrows_guarded(tab: BrowserTab) -> Bool {
  opted_out = tab.count(css("[data-allow-double-press]"))
  expect opted_out == 0 or opted_out == tab.count(css(".next, .compass button"))
  opted_out == 0
}

test "the arrows are guarded from a dialog or a turn until a step is tried or taken back" {
  tab = open_plate("Beside the Pole")
  expect are_arrows_guarded(tab)
  lead(tab, "ee")
  for button in each(
    ["How to play", "Close"],
    ["All plates", "Close"],
    ["Next plate", "Previous plate"],
  ) {
    tab.click(button)
  }

  tab.press("h")
  expect are_arrows_guarded(tab)
  tab.press(each("right", "up", "z", "r"))
  expect not are_arrows_guarded(tab)
}
