import test_tabs { BrowserTab, becomes_true, css, wait }
import ./helpers {
  click_in_crate, first_lens, in_hand, middle_of, on_canvas, open_display, press_in_window,
}
import ./picture/lens { Dot }
import ./rules/dead_ends { DeadEnd }
import ./rules/lattice { Point }

with test_tabs

// Each way for a click to lift or lower a cluster, or to close something.
type FirstHalf =
  | orange
  | arrow
  | outline
  | lower_in
  | lift_them
  | keep_it
  | agree
  | close_help
  | beside_help_on_undo
  | beside_help_on_crate
  | dismiss

fn open_stack_a() -> BrowserTab {
  tab = open_display(:barrow, placements: DeadEnd.a.placements())
  tab.set_reduced_motion(true)
  wait(50ms)
  tab
}

fn on_orange(tab: BrowserTab, orange: Point) -> Dot {
  on_canvas(tab, first_lens(tab, :barrow).see(orange))
}

const kings_orange = Point(-3, -3, 0)

// Gets the page ready for that click, and says where in the window it goes.
fn lead_up_to(tab: BrowserTab, first: FirstHalf) -> Dot {
  if first is :dismiss { tab.set_storage_full(true) }
  if first is :outline | :lower_in | :beside_help_on_undo | :dismiss { click_in_crate(tab, "King") }
  if first is :arrow | :lift_them {
    tab.click("Way out")
    expect becomes_true(10s, () => tab.is_visible("Lift them"))
  }

  if first is :keep_it | :agree { tab.click("Start over") }
  if first is :close_help | :beside_help_on_undo | :beside_help_on_crate { tab.press("?") }
  wait(1s)
  match first {
    :orange | :outline => on_orange(tab, kings_orange)
    :arrow => on_orange(tab, Point(-1, 0, -1))
    :lower_in => middle_of(tab, "Lower in")
    :lift_them => middle_of(tab, "Lift them")
    :keep_it => middle_of(tab, "Keep it")
    :agree => middle_of(tab, css("dialog .danger"))
    :close_help => middle_of(tab, "Close")
    :beside_help_on_undo => middle_of(tab, css(".history button:first-child"))
    :beside_help_on_crate => middle_of(tab, css(".crate li:nth-child(2) button"))
    :dismiss => middle_of(tab, "Dismiss")
  }
}

test "once a click has lifted, lowered or closed something, its second half changes nothing" {
  set_time_limit(5m)

  tab = open_stack_a()
  dot = lead_up_to(tab, FirstHalf.all[each(0..FirstHalf.all.size)])
  is_finger = each(false, true)
  at_first = tab.screen()
  press_in_window(tab, dot, is_finger: is_finger)
  wait(380ms)
  after_one = (tab.screen(), tab.stored(:local, "progress"))
  expect after_one.0 != at_first
  press_in_window(tab, dot + Dot { x: 5.0, y: -5.0 }, is_finger: is_finger)
  expect (tab.screen(), tab.stored(:local, "progress")) == after_one
}
