import test_tabs { css, open_tab }
import ./playing { beat, drawn_at, lead, shown_folio, spot, turn_to_street }

with test_tabs

test "turning to another plate in mid-stride leaves nothing of the last one" {
  tab = open_tab("/")
  expect tab.is_disabled("Previous plate")
  lead(tab, "eeeeenn")
  tab.click("Next plate")
  expect tab.texts(css("h2")) == ["Plate II. A Turn Around the Fountain"]
  expect beat(tab) == 1 and drawn_at(tab, "odile") == spot(1, 3)
  expect tab.count(css(".dancer")) == 2 and tab.count(css(".sketch")) == 0
}

test "Previous and Next stay within the grade" {
  grade = each("Gentle", "Lively", "Grand")
  tab = open_tab("/")
  turn_to_street(tab, grade, 2)
  tab.click("Previous plate")
  expect shown_folio(tab) == "{grade} 1" and tab.is_disabled("Previous plate")
  turn_to_street(tab, grade, 998)
  tab.click("Next plate")
  expect shown_folio(tab) == "{grade} 999" and tab.is_disabled("Next plate")
}
