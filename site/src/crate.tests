import test_tabs { css, open_tab }

with test_tabs

test "the first crate has a row, a bend and a zigzag, each in its own color" {
  tab = open_tab("/")
  expect tab.texts(css(".crate button")) == ["Navel", "Clementine", "Jaffa"]
  expect tab.name_of(css(".crate li:nth-child(2) button")) == "Clementine bend of 3"

  portrait = css(".crate li:first-child canvas")
  box = tab.bounding_box(portrait)
  peel = tab.color_at(portrait, box.width / 2.0, box.height / 2.0)
  expect peel.r > 220 and 110 < peel.g < 180 and peel.b < 90
  expect tab.color_at(portrait, box.width / 2.0, 2.0).a == 0
}
