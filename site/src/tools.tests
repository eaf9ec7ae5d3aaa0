import test_tabs { open_tab }
import ./helpers/shop { caption, clementine, gap_count, jaffa, navel, open_display, saved_oranges }
import ./picture/variety { Variety }
import ./rules/lattice { Point }

with test_tabs

test "a row starts flat, leans when it's turned, and can be lowered in" {
  tab = open_tab("/")
  expect caption(tab) == "The Navel row lies flat in layer 1."
  tab.click("Turn")
  expect caption(tab) == "The Navel row leans through layers 1 to 3."
  tab.click("Lower in")
  expect gap_count(tab) == 7 and tab.is_visible("{navel}, in the pyramid")
  expect tab.is_disabled("Lower in") and tab.is_disabled("Turn")
}

test "a cluster can't be lowered at an angle that has no room" {
  tab = open_tab("/")
  tab.click("Lower in")
  tab.click(jaffa)

  // The zigzag leans on a side, where it can point at three corners, and the row has one of those.
  no_room = "The Jaffa tight zigzag has no room at this angle. Keep tumbling, or try Next fit."
  var refusals = 0
  for _ in 0..6 {
    tab.click("Turn")
    expect tab.is_disabled("Lower in") == (caption(tab) == no_room)
    if caption(tab) == no_room { refusals += 1 }
  }

  expect refusals == 2
  while caption(tab) != no_room { tab.click("Turn") }
  tab.click("Next fit")
  tab.click("Lower in")
  expect gap_count(tab) == 3
}

test "a cluster is lifted out at the angle that it had, and can be put back in the crate" {
  tab = open_tab("/")
  tab.click("Turn")
  tab.click("Lower in")
  tab.click("{navel}, in the pyramid")
  expect gap_count(tab) == 10 and caption(tab) == "The Navel row leans through layers 1 to 3."
  tab.click(navel)
  expect caption(tab) == "Pick a cluster from the crate."
}

test "Undo takes back a move or a fresh start, and empties the hand" {
  tab = open_tab("/")
  expect tab.is_disabled("Undo") and tab.is_disabled("Start over")
  tab.click("Lower in")
  tab.click(jaffa)
  tab.click("Lower in")
  tab.click("Start over")
  expect gap_count(tab) == 10
  tab.click("Undo")
  expect gap_count(tab) == 3
  tab.click(clementine)
  tab.click("Undo")
  expect gap_count(tab) == 7 and tab.is_disabled("Turn")
  tab.click("Redo")
  expect gap_count(tab) == 3
}

test "Next fit is disabled when no other angle has room" {
  tab = open_tab("/")
  for cluster in [jaffa, clementine] {
    tab.click(cluster)
    expect tab.is_enabled("Next fit")
    tab.click("Hint")
    tab.click("Lower in")
  }

  tab.click(navel)
  expect tab.is_disabled("Next fit") and tab.is_enabled("Lower in")
}

test "Flip, Tilt and Slide each do what they say, by button and by key" {
  (cluster, button, key, expected): (Variety, Text, Text, List<Point>) = each(
    (:navel, "Flip", "f", [Point(-1, 1, -2), Point(0, 0, -2), Point(1, -1, -2), Point(0, -2, -2)]),
    (:clementine, "Tilt", "t", [Point(2, 0, -2), Point(1, 0, -1), Point(0, 0, 0)]),
    (:clementine, "Slide", "s", [Point(-1, 1, -2), Point(0, 0, -2), Point(1, -1, -2)]),
  )

  // The basket's Navel is a corner, and its Clementine is a row. Each starts along the front.
  tab = open_display(:basket)
  if cluster == :clementine { tab.press("c") }
  if each(true, false) { tab.click(button) } else { tab.press(key) }
  tab.click("Lower in")
  expect saved_oranges(tab, cluster) == expected
}
