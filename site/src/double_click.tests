import test_tabs { BrowserTab, becomes_true, css, role, wait }
import ./helpers/board { ask, open_with_arrows, pin_buttons, reply, reply_to, to_lift, verdict }
import ./helpers/canvas {
  dot_of, double_press, middle_of, on_canvas, press_at, press_in_window, top,
}
import ./helpers/shop {
  click_in_crate, gap_count, has_all_but, hold_still, in_hand, open_dead_end, open_display,
  open_shop, saved_oranges,
}
import ./notice { open_with_notices, out_of_reach }
import ./picture/lens { Dot }
import ./rules/dead_ends { DeadEnd }
import ./rules/lattice { Point }

with test_tabs

// Each way for a click to lift or lower a cluster, or to close something.
type FirstHalf =
  | orange
  | arrow
  | outline
  | lower_in
  | lift_them
  | keep_it
  | agree
  | close_help
  | beside_help_on_undo
  | beside_help_on_crate
  | dismiss

const kings_orange = Point(-3, -3, 0)

// Gets the page ready for that click, and says where in the window it goes.
fn lead_up_to(tab: BrowserTab, first: FirstHalf) -> Dot {
  if first is :dismiss { tab.set_storage_full(true) }
  if first is :outline | :lower_in | :beside_help_on_undo | :dismiss { click_in_crate(tab, "King") }
  if first is :arrow | :lift_them {
    tab.click("Way out")
    expect becomes_true(10s, () => tab.is_visible("Lift them"))
  }

  if first is :keep_it | :agree { tab.click("Start over") }
  if first is :close_help | :beside_help_on_undo | :beside_help_on_crate { tab.press("?") }
  wait(1s)
  match first {
    :orange | :outline => on_canvas(tab, dot_of(tab, kings_orange))
    :arrow => on_canvas(tab, dot_of(tab, Point(-1, 0, -1)))
    :lower_in => middle_of(tab, "Lower in")
    :lift_them => middle_of(tab, "Lift them")
    :keep_it => middle_of(tab, "Keep it")
    :agree => middle_of(tab, css("dialog .danger"))
    :close_help => middle_of(tab, "Close")
    :beside_help_on_undo => middle_of(tab, css(".history button:first-child"))
    :beside_help_on_crate => middle_of(tab, css(".crate li:nth-child(2) button"))
    :dismiss => middle_of(tab, "Dismiss")
  }
}

test "once a click has lifted, lowered or closed something, its second half changes nothing" {
  set_time_limit(5m)

  tab = open_dead_end(:a)
  hold_still(tab)
  dot = lead_up_to(tab, FirstHalf.all[each(0..FirstHalf.all.size)])
  is_finger = each(false, true)
  at_first = tab.screen()
  press_in_window(tab, dot, is_finger: is_finger)
  wait(380ms)

  // The mouse aims as it shifts, as it would with no second click.
  shifted = dot + Dot { x: 5.0, y: -5.0 }
  if not is_finger { tab.point_at(css("html"), shifted.x, shifted.y) }
  after_one = (tab.screen(), tab.stored(:local, "progress"))
  expect after_one.0 != at_first
  press_in_window(tab, shifted, is_finger: is_finger)
  expect (tab.screen(), tab.stored(:local, "progress")) == after_one
}

test "a double click on a placed cluster in the crate lifts no other, though a phone's reorders" {
  (width, height, is_finger) = each((1280, 800, false), (390, 800, true), (390, 800, false))
  tab = open_dead_end(:a)
  hold_still(tab)
  tab.resize(width, height)
  double_press(tab, middle_of(tab, css(".crate button", text: "Clementine")), is_finger: is_finger)
  expect tab.texts(css(".crate .placed")) == ["Navel", "Blood", "King"]
}

test "a click counts if it comes after 400 milliseconds, or somewhere else" {
  tab = open_dead_end(:a)
  hold_still(tab)
  press_at(tab, dot_of(tab, kings_orange))
  if each(true, false) {
    wait(420ms)
    press_at(tab, dot_of(tab, kings_orange))
    expect in_hand(tab) == [] and gap_count(tab) == 4
  } else {
    wait(120ms)
    press_at(tab, dot_of(tab, Point(0, -3, -3)))
    expect in_hand(tab) == ["Clementine"] and gap_count(tab) == 12
  }
}

test "a key ends a double click, even one that has no use" {
  tab = open_dead_end(:a)
  hold_still(tab)
  on_king = Dot { x: 312.0, y: 510.0 }
  press_in_window(tab, on_king)
  expect in_hand(tab) == ["King"]
  tab.press("x")
  wait(100ms)
  press_in_window(tab, on_king)
  expect in_hand(tab) == [] and has_all_but(tab, :a, [])
}

test "a double click on a gap aims and lowers" {
  tab = open_display(:barrow)
  click_in_crate(tab, "Blood")
  wait(50ms)
  double_press(tab, on_canvas(tab, dot_of(tab, top)), is_finger: each(false, true))
  expect saved_oranges(tab, :blood)?.has(top) == true
}

test "quick presses of Turn and of Undo all count" {
  is_finger = each(false, true)
  tab = open_display(:barrow)
  for key in ["down", "c", "down", "c"] { tab.press(key) }
  for key in ["r", "r"] { tab.press(key) }
  turned_twice = tab.screen()
  for key in ["shift+r", "shift+r"] { tab.press(key) }
  double_press(tab, middle_of(tab, "Turn"), is_finger: is_finger)
  expect tab.screen() == turned_twice and gap_count(tab) == 11
  double_press(tab, middle_of(tab, "Undo"), is_finger: is_finger)
  expect gap_count(tab) == 20
}

test "Undo isn't the first half of a double click, so a quick click on Redo beside it counts" {
  tab = open_display(:barrow)
  for key in ["down", "c", "down", "ctrl+z"] { tab.press(key) }
  redo = tab.bounding_box("Redo")
  for (from_edge, gaps_left) in [(-15.0, 20), (15.0, 15)] {
    press_in_window(tab, Dot { x: redo.x + from_edge, y: redo.y + 10.0 })
    expect gap_count(tab) == gaps_left
    wait(120ms)
  }
}

test "a double click on Keep it keeps the stack and the answer" {
  set_time_limit(3m)

  (dead_end, width, height, is_finger) = each(
    (DeadEnd.d, 1280, 800, false),
    (DeadEnd.d, 1280, 800, true),
    (DeadEnd.c, 1920, 1000, false),
  )

  tab = open_dead_end(dead_end)
  tab.resize(width, height)
  said = ask(tab)
  tab.click("Start over")
  double_press(tab, middle_of(tab, "Keep it"), is_finger: is_finger)
  expect tab.count(role(:dialog)) == 0 and has_all_but(tab, dead_end, [])
  expect in_hand(tab) == [] and reply(tab) == said
}

test "a double click on an arrow lifts its cluster, as one move" {
  tab = open_with_arrows(:a)
  double_press(tab, on_canvas(tab, dot_of(tab, Point(-1, 0, -1))))
  expect in_hand(tab) == ["Blood"] and has_all_but(tab, :a, [:blood])
  expect verdict(tab) == "This can be finished."
  tab.click("Undo")
  expect has_all_but(tab, :a, []) and tab.is_disabled("Undo")
}

test "a double click on an arrow inside the outline puts one cluster back, and lifts the arrow's" {
  set_time_limit(2m)

  tab = open_with_arrows(:d)
  click_in_crate(tab, "Seville")
  hold_still(tab)
  double_press(tab, Dot { x: 515.0, y: 350.0 })
  expect in_hand(tab) == ["Bergamot"] and has_all_but(tab, :d, [:seville, :bergamot])
  expect to_lift(tab) == ["Moro", "Sudachi", "Oroblanco", "Tarocco"]
  tab.click("Undo")
  expect has_all_but(tab, :d, [:seville])
}

test "a double click on an orange leaves its cluster in hand" {
  tab = open_dead_end(:a)
  wait(50ms)
  double_press(tab, on_canvas(tab, dot_of(tab, kings_orange)))
  expect in_hand(tab) == ["King"] and has_all_but(tab, :a, [:king])
}

test "a double tap on an arrow keeps the pins and the rest of the answer" {
  set_time_limit(2m)

  tab = open_with_arrows(:c)
  _ = reply_to(tab, "Pin Clementine")
  wait(50ms)
  double_press(tab, on_canvas(tab, dot_of(tab, Point(-2, -3, -3))), is_finger: true)
  expect in_hand(tab) == ["Bergamot"] and has_all_but(tab, :c, [:bergamot])
  expect pin_buttons(tab) == ["Unpin Clementine", "Pin Blood", "Pin Tarocco", "Pin Satsuma"]
}

test "a double click lowers a cluster, and doesn't lift it straight out again" {
  tab = open_shop()
  corner = dot_of(tab, Point(-2, -2, 0))
  press_at(tab, corner)
  wait(150ms)
  press_at(tab, corner)
  expect gap_count(tab) == 7
}

test "a double tap on Dismiss doesn't lift the orange that's under it" {
  set_time_limit(2m)

  tab = open_with_notices()
  tab.resize(360, 640)
  tab.press("e")
  wait(50ms)
  dismiss = middle_of(tab, css(".notices [role=status] button"))
  double_press(tab, dismiss, is_finger: true)
  expect not tab.is_visible(out_of_reach) and gap_count(tab) == 7
  wait(1s)
  press_in_window(tab, dismiss, is_finger: true)
  expect gap_count(tab) == 12
}
