import test_tabs { css, open_tab }

with test_tabs

test "each wire is drawn at its height, and the squares under it are marked" {
  tab = open_tab("/")
  expect tab.texts(css(".crossing.needs-bow")) == ["3.4 m", "3.6 m"]
  expect tab.texts(css(".crossing.needs-tall")) == ["4.4 m"]
  expect tab.count(css(`.wire[d="M218.0 -32.0Q180.0 176.0 142.0 184.0"]`)) == 1
}

test "the margin studies each dancer's costume and steps, in the order of the file" {
  tab = open_tab("/")
  expect tab.texts(css(".study h3")) == [
    "1. Odile, as the Scarlet Ibis",
    "2. Kwesi, as the Blue Emperor",
    "3. Marisol, as the Sea Fan",
  ]
  expect tab.texts(css(".wears-kwesi .cycle li")) == ["tall", "tall", "tall", "bow"]
  expect tab.texts(css(".wears-marisol .cycle li")) == ["tall", "tall", "tall", "sweep", "sweep"]
}
