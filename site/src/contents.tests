import test_tabs { css, open_tab }
import ./playing { beat, drawn_at, lead, spot, status, turn_to }

with test_tabs

test "turning to another plate in mid-stride leaves nothing of the last one" {
  tab = open_tab("/")
  expect tab.is_disabled("Previous plate")
  lead(tab, "eeeeenn")
  tab.click("Next plate")
  expect tab.texts(css("h2")) == ["Plate II. A Turn Around the Fountain"]
  expect beat(tab) == 1 and drawn_at(tab, "odile") == spot(1, 3)
  expect tab.count(css(".dancer")) == 2 and tab.count(css(".sketch")) == 0
}

test "the list opens any plate, and keys don't move the file behind it" {
  tab = open_tab("/")
  turn_to(tab, "Last Lap")
  expect tab.texts(css("h2")) == ["Plate XII. Last Lap"] and tab.is_disabled("Next plate")
  tab.click("All plates")
  lead(tab, "n")
  tab.press("escape")
  expect beat(tab) == 1
  lead(tab, "n")
  expect beat(tab) == 2
}

test "a follower who wouldn't clear is the one who's shown" {
  tab = open_tab("/")
  turn_to(tab, "Slack Wire Street")
  lead(tab, "eneenn")
  expect status(tab)
    == "Marisol would be standing tall at 4.0 m, where the wire hangs at 2.9 m. Try another way."

  // Marisol now sweeps under a wire on beat 20, but Imani is tall on beat 21.
  lead(tab, "sseennwwsseennnn")
  expect tab.texts(css(".sketch")) == ["Imani"]
  expect status(tab)
    == "Imani would be standing tall at 4.0 m, where the wire hangs at 2.9 m. "
      + "Undo, and come to it on another beat."
}
