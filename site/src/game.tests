import json
import test_tabs { BrowserTab, css, open_tab, role, wait }
import ./helpers/canvas { canvas, dot_of, put_finger_on }
import ./helpers/shop {
  caption, click_in_crate, finish_by_hints, gap_count, has_all_but, open_dead_end, open_display,
  part_of_solution, saved_oranges,
}
import ./picture/variety

with test_tabs

test "one press of Start over and a reload don't lose six clusters" {
  set_time_limit(2m)

  tab = open_display(:orangery, placements: part_of_solution(:orangery, 6))
  tab.click("Start over")
  tab.reload()
  expect gap_count(tab) == 26
}

test "on every display, Start over clears up to three clusters at once, and asks about more" {
  set_time_limit(5m)

  shown = Display.all[each(0..7)]
  in_all = shown.empty_stack().crate.size
  for count in Set.of([3, min(4, in_all), in_all]) {
    tab = open_display(shown, placements: part_of_solution(shown, count))
    before = (gap_count(tab), tab.stored(:local, "progress"))
    tab.click("Start over")
    if count <= 3 {
      expect tab.count(role(:dialog)) == 0 and gap_count(tab) == shown.size()
    } else {
      expect (gap_count(tab), tab.stored(:local, "progress")) == before
      expect tab.has_text(role(:dialog), "All {count} clusters")
    }

    tab.close()
  }
}

fn open_six() -> BrowserTab {
  open_display(:orangery, placements: part_of_solution(:orangery, 6))
}

fn is_asking(tab: BrowserTab) -> Bool { tab.count(role(:dialog)) == 1 }
fn agree(tab: BrowserTab) { tab.click(css("dialog button", text: "Start over")) }

test "keeping the stack changes nothing, whatever was pressed while the question was up" {
  set_time_limit(3m)

  tab = open_six()
  tab.press("c")
  at_first = caption(tab)
  tab.press("down")
  spot = saved_oranges(tab, :seville) else panic("it has room")
  click_in_crate(tab, "Seville")
  before = tab.stored(:local, "progress")

  tab.click("Start over")
  expect tab.has_text(role(:dialog), "All 6 clusters in the pyramid would go back in the crate.")
  expect tab.texts(css("dialog button")) == ["Keep it", "Start over"] and tab.is_focused("Keep it")
  for key in ["h", "c", "down", "ctrl+z"] { tab.press(key) }
  if each(true, false) { tab.press("escape") } else { tab.click("Keep it") }

  expect not is_asking(tab)
    and tab.stored(:local, "progress") == before
    and caption(tab) == at_first
  tab.click("Lower in")
  expect saved_oranges(tab, :seville) == spot
  tab.click("Undo")
  tab.reload()
  expect gap_count(tab) == 26
}

test "Escape that's held down closes the question, and leaves the cluster in hand" {
  set_time_limit(2m)

  tab = open_six()
  tab.press("c")
  tab.click("Start over")
  tab.key_down("escape")
  tab.key_repeat("escape")
  tab.key_up("escape")
  expect not is_asking(tab) and tab.is_enabled("Turn")
}

test "a finger that was already down moves no cluster once the question is up" {
  set_time_limit(3m)

  // The finger is on the outline, which it would lower, or on a cluster, which it would lift.
  tab = open_six()
  for key in ["c", "down"] { tab.press(key) }
  spot = saved_oranges(tab, :seville) else panic("it has room")
  if each(true, false) { click_in_crate(tab, "Seville") }
  wait(100ms)
  before = (gap_count(tab), caption(tab))
  put_finger_on(tab, dot_of(tab, spot[0]))
  tab.press_in("Start over", "enter")
  tab.finger_up()
  tab.click("Keep it")
  expect (gap_count(tab), caption(tab)) == before
}

test "a click beside the question doesn't let the keys through to the game" {
  set_time_limit(2m)

  tab = open_six()
  tab.press("c")
  at_first = caption(tab)
  tab.point_at(css(canvas), 20.0, 400.0)
  tab.press_in("Start over", "enter")
  tab.pointer_down()
  tab.pointer_up()
  for key in ["c", "down", "escape"] { tab.press(key) }
  expect not is_asking(tab) and gap_count(tab) == 26 and caption(tab) == at_first
}

test "agreeing empties the pyramid, and Undo brings each cluster back to where it was" {
  set_time_limit(2m)

  tab = open_six()
  tab.click("Start over")
  agree(tab)
  expect not is_asking(tab) and gap_count(tab) == 56 and saved_oranges(tab, :navel) is none
  tab.click("Undo")
  expect gap_count(tab) == 26
  for move in part_of_solution(:orangery, 6) {
    expect saved_oranges(tab, variety.of(move.cluster)) == move.oranges
  }
}

test "Redo of a Start over asks no question, and Undo takes that back too" {
  set_time_limit(2m)

  tab = open_dead_end(:c)
  tab.click("Start over")
  agree(tab)
  for button in ["Undo", "Redo"] { tab.click(button) }
  expect not is_asking(tab) and gap_count(tab) == 56
  tab.click("Undo")
  expect has_all_but(tab, :c, [])
}

test "the finished basket stays marked, and the barrow open, after agreeing to start over" {
  set_time_limit(2m)

  tab = open_display(:basket)
  if each(false, true) { tab.set_storage_full(true) }
  finish_by_hints(tab)
  tab.press_in("Start over", "enter")
  agree(tab)
  expect gap_count(tab) == 14 and tab.is_visible("The basket, square, 14 oranges, finished")
  expect tab.is_enabled("The barrow, triangular, 20 oranges") and tab.is_enabled("Undo")
}

test "the question goes when another tab changes that stack, and nothing is cleared" {
  set_time_limit(2m)

  (here, there) = (open_six(), open_tab("/"))
  here.click("Start over")
  for key in ["c", "down"] { there.press(key) }
  expect not is_asking(here) and gap_count(here) == 22 and gap_count(there) == 22
  here.click("Start over")
  expect here.has_text(role(:dialog), "All 7 clusters")
}

test "the question stays when another tab changes some other display's stack" {
  set_time_limit(2m)

  (here, there) = (open_six(), open_tab("/"))
  here.click("Start over")
  there.click("The counter, triangular, 10 oranges, finished")
  there.click("Lower in")
  agree(here)
  expect gap_count(here) == 56 and gap_count(there) == 7
}

test "Start over doesn't clear clusters that this tab has never heard of" {
  set_time_limit(3m)

  tab = open_display(:orangery, placements: part_of_solution(:orangery, each(3, 6)))
  var newer = Progress { showing: :orangery, earned: :orangery }
  newer.stacks["orangery"] = part_of_solution(:orangery, 7)
  tab.store(:local, "progress", json.encode(newer), is_heard: false)
  tab.click("Start over")
  if is_asking(tab) { agree(tab) }
  expect gap_count(tab) == 22
  tab.reload()
  expect gap_count(tab) == 22
}
