import test_tabs { BrowserTab, css, open_tab }
import ./helpers/canvas { canvas, dot_of, front_right, point_at, top }
import ./helpers/shop { caption, gap_count, in_hand, jaffa, open_display, open_shop }
import ./rules/lattice { Point }

with test_tabs

test "the first crate has a row, a bend and a zigzag, each in its own color" {
  tab = open_tab("/")
  expect tab.texts(css(".crate button")) == ["Navel", "Clementine", "Jaffa"]
  expect tab.name_of(css(".crate li:nth-child(2) button")) == "Clementine bend of 3"

  portrait = css(".crate li:first-child canvas")
  box = tab.bounding_box(portrait)
  peel = tab.color_at(portrait, box.width / 2.0, box.height / 2.0)
  expect peel.r > 220 and 110 < peel.g < 180 and peel.b < 90
  expect tab.color_at(portrait, box.width / 2.0, 2.0).a == 0
}

test "a cluster can be dragged from the crate into the pyramid" {
  tab = open_shop()
  tab.hover(jaffa)
  tab.pointer_down()
  point_at(tab, dot_of(tab, Point(-1, -1, -2)))
  tab.pointer_up()
  expect gap_count(tab) == 6 and tab.is_visible("{jaffa}, in the pyramid")
  point_at(tab, dot_of(tab, top))
  expect gap_count(tab) == 6
}

test "a drag from the crate that's dropped elsewhere is forgotten" {
  tab = open_shop()
  tab.hover(jaffa)
  tab.pointer_down()
  tab.point_at(css("h1"), 5.0, 5.0)
  tab.pointer_up()
  point_at(tab, dot_of(tab, top))
  expect caption(tab) == "The Navel row lies flat in layer 1."
}

test "Escape calls off a drag from the crate" {
  tab = open_shop()
  tab.hover(jaffa)
  tab.pointer_down()
  point_at(tab, dot_of(tab, Point(-1, -1, -2)))
  tab.press("escape")
  point_at(tab, dot_of(tab, front_right))
  tab.pointer_up()
  expect gap_count(tab) == 10 and caption(tab) == "Pick a cluster from the crate."
}

// The stack, the cluster in hand, and what Undo and Redo could do.
fn state_of_play(tab: BrowserTab) -> (Text?, List<Text>, List<Text>) {
  (tab.stored(:local, "progress"), in_hand(tab), tab.texts(css(".history button:enabled")))
}

test "whatever the keys do during a drag from the crate, moving the mouse doesn't undo it" {
  set_time_limit(3m)

  tab = open_display(:basket)
  tab.click("Lower in")
  (dragged, key) = each(
    ("Blood hook of 3", "down"),
    ("Blood hook of 3", "c"),
    ("Blood hook of 3", "escape"),
    ("Navel corner of 4, in the pyramid", "ctrl+z"),
  )

  tab.hover(dragged)
  tab.pointer_down()
  tab.point_at(css(canvas), 20.0, 400.0)
  tab.press(key)
  after_key = state_of_play(tab)
  tab.point_at(css(canvas), 30.0, 400.0)
  expect state_of_play(tab) == after_key
}

test "a drag from one display's crate takes nothing from another's" {
  set_time_limit(2m)

  // The counter has a second cluster of its own, but no fourth.
  tab = open_display(:basket)
  tab.hover(each("Clementine row of 3", "Blood hook of 3"))
  tab.pointer_down()
  tab.press_in("The counter, triangular, 10 oranges, finished", "enter")
  point_at(tab, dot_of(tab, front_right))
  tab.pointer_up()
  expect gap_count(tab) == 10 and caption(tab) == "The Navel row lies flat in layer 1."
}
