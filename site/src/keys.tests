import test_tabs { BrowserTab, TestColor, css, open_tab, role, wait }
import ./helpers/canvas { canvas }
import ./helpers/shop { caption, gap_count }

with test_tabs

test "a pyramid can be finished from the keyboard alone" {
  tab = open_tab("/")
  tab.press("r")
  expect caption(tab) == "The Navel row leans through layers 1 to 3."
  tab.press("shift+r")
  expect caption(tab) == "The Navel row lies flat in layer 1."
  tab.press("down")
  tab.press("down")
  expect gap_count(tab) == 7
  for key in ["h", "down", "h", "down", "enter"] { tab.press(key) }
  expect gap_count(tab) == 14
}

test "C goes round the clusters that are in the crate, and Escape puts one back" {
  tab = open_tab("/")
  tab.press("down")
  for name in ["The Clementine", "The Jaffa", "The Clementine"] {
    tab.press("c")
    expect caption(tab).starts_with(name)
  }

  tab.press("escape")
  expect tab.is_disabled("Turn")
  tab.press("ctrl+z")
  expect gap_count(tab) == 10
  tab.press("ctrl+shift+z")
  expect gap_count(tab) == 7
}

test "keys do nothing to the game while the help is open" {
  tab = open_tab("/")
  tab.press("?")
  expect tab.has_text(role(:dialog), "Pick the next cluster")
  tab.press("down")
  tab.press("escape")
  expect tab.count(role(:dialog)) == 0 and gap_count(tab) == 10 and tab.is_enabled("Lower in")
}

// The colors at a few places across the pyramid and its board, once everything has come to rest.
fn glance(tab: BrowserTab) -> List<TestColor> {
  wait(1s)
  List.filled_by(9, i => {
    tab.color_at(css(canvas), 300.0 + 170.0 * F64(i % 3), 250.0 + 130.0 * F64(i / 3))
  })
}

test "the keyboard can look from higher up" {
  set_time_limit(2m)

  tab = open_tab("/")
  before = glance(tab)
  tab.press("shift+up")
  expect glance(tab) != before and gap_count(tab) == 10
}

test "whichever way a drag moves the view, the keys can do the same" {
  set_time_limit(3m)

  (key, right, down) = each(
    ("left", -75.0, 0.0),
    ("right", 75.0, 0.0),
    ("shift+up", 0.0, 75.0),
    ("shift+down", 0.0, -75.0),
  )

  tab = open_tab("/")
  before = glance(tab)
  tab.point_at(css(canvas), 100.0, 400.0)
  tab.pointer_down()
  tab.point_at(css(canvas), 100.0 + right, 400.0 + down)
  tab.pointer_up()
  dragged = glance(tab)

  tab.reload()
  for _ in 0..4 { tab.press(key) }
  expect glance(tab) == dragged and dragged != before
}
