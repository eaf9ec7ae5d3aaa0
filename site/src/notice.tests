import test_tabs { BrowserTab, css, wait }
import ./helpers/canvas { dot_of, press_at, top }
import ./helpers/shop {
  click_in_crate, gap_count, jaffa, navel, open_dead_end, open_display, open_shop,
}
import ./helpers/window { expect_in_window, on_its_side, upright }
import ./rules/lattice { Point }

with test_tabs

pub const out_of_reach = "This cluster can’t reach that gap at any angle."
const not_saved = "Your changes couldn't be saved on this device."
const notice = ".notices p, [role=alert]"
const four_sizes = [(1280, 800), (390, 800), (360, 640), (640, 360)]

// A button in the crate or among the pins may be scrolled out of sight, so those count as one.
fn expect_no_button_covered(tab: BrowserTab) {
  buttons = tab.bounding_boxes(css("button:not(.crate *, .pins *, :is({notice}) *), .crate, .pins"))
  for box in tab.bounding_boxes(css(notice)) {
    expect buttons.filter(button => button.overlaps(box)) == []
  }
}

fn expect_notices_fit(tab: BrowserTab, width: Int, height: Int) {
  expect_in_window(tab, notice, width, height)
  expect not tab.overflows_horizontally(css(notice))
}

// In stack C, the Oroblanco can't fill the top gap.
fn reach_too_far(tab: BrowserTab, is_finger: Bool = false) {
  wait(50ms)
  press_at(tab, dot_of(tab, top), is_finger: is_finger)
  expect tab.is_visible(out_of_reach)
}

test "the notice that a cluster can't reach a gap covers no button" {
  set_time_limit(3m)

  (width, height) = four_sizes[each(0..4)]
  tab = open_dead_end(:c, is_touch: width < 1280)
  tab.set_reduced_motion(true)
  tab.resize(width, height)
  click_in_crate(tab, "Oroblanco")
  reach_too_far(tab, is_finger: width < 1280)
  expect_no_button_covered(tab)
  expect_notices_fit(tab, width, height)

  // It goes by itself, though the mouse is waiting for Undo.
  tab.hover("Undo")
  wait(6s)
  expect not tab.is_visible(out_of_reach)
}

test "the notice that a move wasn't saved covers no button, and can be dismissed" {
  set_time_limit(3m)

  (width, height) = four_sizes[each(0..4)]
  tab = open_display(:barrow)
  tab.resize(width, height)
  tab.set_storage_full(true)
  tab.click("Lower in")
  expect tab.is_visible(not_saved)
  expect_no_button_covered(tab)
  expect_notices_fit(tab, width, height)
  tab.click("Dismiss")
  expect not tab.is_visible(not_saved) and gap_count(tab) == 15
}

// Every notice at once, and the one that a player can repeat, three times over.
pub fn open_with_notices() -> BrowserTab {
  tab = open_dead_end(:c)
  tab.set_reduced_motion(true)
  tab.set_storage_full(true)
  tab.click("Sound")
  click_in_crate(tab, "Satsuma")
  click_in_crate(tab, "Oroblanco")
  for _ in 0..3 { reach_too_far(tab) }
  expect tab.is_visible(not_saved)
  tab
}

test "no notice covers a button or makes the page scroll, in a window of any shape" {
  set_time_limit(5m)

  tab = open_with_notices()
  for width in [320, 360, 390, 568, 667, 800, 932, 1280, 1920] {
    for height in [320, 375, 540, 640, 800] {
      tab.resize(width, height)
      expect_no_button_covered(tab)
    }
  }

  for (width, height) in on_its_side[..] + upright + [(768, 1024), (1024, 640), (1920, 1000)] {
    tab.resize(width, height)
    expect_notices_fit(tab, width, height)
  }

  expect tab.is_visible(out_of_reach) and tab.is_visible(not_saved)
}

test "no notice covers a button of How to play, or of the question" {
  set_time_limit(5m)

  tab = open_with_notices()
  (opener, buttons): (Text, List<Text>) =
    each(("How to play", ["Close"]), ("Start over", ["Keep it", css("dialog .danger")]))

  tab.press_in(opener, "enter")
  for (width, height) in four_sizes {
    tab.resize(width, height)

    // Pointing fails if something else is there.
    for button in buttons {
      box = tab.bounding_box(button)
      for x in [5.0, box.width - 5.0] {
        for y in [5.0, box.height - 5.0] { tab.point_at(button, x, y) }
      }
    }

    expect_notices_fit(tab, width, height)
  }
}

test "a save that fails as the question closes is told of in the same place" {
  tab = open_dead_end(:a)
  tab.set_storage_full(true)
  tab.click("Start over")
  tab.click(css("dialog .danger"))
  expect tab.has_text(css(".notices"), not_saved)
  expect_no_button_covered(tab)
  expect_notices_fit(tab, 1280, 800)
}

test "the page says when a cluster can't reach a gap" {
  tab = open_shop()
  tab.click(jaffa)
  tab.click("Lower in")
  tab.click(navel)

  // The zigzag has the front left corner, so no row can lean on it.
  press_at(tab, dot_of(tab, Point(-1, -1, 0)), is_finger: true)
  expect tab.is_visible(out_of_reach)
}

test "a notice that's repeated shows once, for five seconds from the last time" {
  set_time_limit(2m)

  tab = open_dead_end(:c)
  tab.set_reduced_motion(true)
  click_in_crate(tab, "Oroblanco")
  reach_too_far(tab)
  wait(3s)
  reach_too_far(tab)
  expect tab.count(css(notice)) == 1
  wait(4s)
  expect tab.is_visible(out_of_reach)
  wait(2s)
  expect tab.count(css(notice)) == 0
}
