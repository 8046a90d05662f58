import test_tabs { BrowserTab, css, wait }
import ./playing { beat, file, open_touch_screen, status, turn_to }
import ./rules/grid { Direction }

with test_tabs

// Taps the road's arrow for each of the letters n, e, s and w.
fn tap_arrows(tab: BrowserTab, route: Str, pace: Duration) {
  for letter in route.bytes {
    way = Direction.all.first_where(it => it.name[0] == letter) else panic("that's no direction")
    tab.tap(css(".next.{way.name} g"))
    wait(pace)
  }
}

test "quick taps on the road's arrows lead the file around every turn" {
  set_time_limit(120s)
  (width, height) = each((390, 800), (600, 360), (768, 1024))
  tab = open_touch_screen(width, height)
  tap_arrows(tab, "eeeeeeennnwwn", each(400ms, 250ms))
  expect status(tab).starts_with("Everyone is through in 14 beats")
}

test "a quick tap that someone wouldn't clear is refused" {
  tab = open_touch_screen(390, 800)
  tap_arrows(tab, "eeeeenn", each(400ms, 250ms))
  expect beat(tab) == 7
  expect status(tab)
    .starts_with("Odile would be standing tall at 4.0 m, where the wire hangs at 3.4 m.")
}

test "a double tap chooses a leader once" {
  tab = open_touch_screen(390, 800)
  turn_to(tab, "The Sea Fan’s Sweep")
  tab.tap("Let Marisol lead")
  wait(each(100ms, 250ms, 400ms))

  // Odile's button has come under the finger.
  tab.tap("Let Odile lead")
  expect file(tab) == "1. Marisol, 2. Odile" and beat(tab) == 1
}
