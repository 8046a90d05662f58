import test_tabs { BrowserTab, css, open_tab }
import ./playing { turn_to }

with test_tabs

fn bottom(tab: BrowserTab, selector: Str) -> F64 {
  box = tab.bounding_box(css(selector))
  box.y + box.height
}

test "in half of a laptop's screen, the whole street is in sight" {
  tab = open_tab("/")
  tab.resize(960, 700)
  turn_to(tab, "Last Lap")
  expect bottom(tab, ".street") <= 700.0
}
