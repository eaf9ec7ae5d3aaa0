// When the cluster in hand follows the mouse, and when it stays put.
import test_tabs { BrowserTab, TestColor, css, wait }
import ./helpers/canvas { canvas, color_at, dot_of, lens_of, middle_of, point_at, press_at, top }
import ./helpers/shop {
  caption, click_in_crate, gap_count, hold_still, open_display, saved_oranges,
}
import ./picture/lens { Dot }
import ./picture/variety { Variety }
import ./rules/display { Display }
import ./rules/hand { Hand }
import ./rules/lattice { Point }

with test_tabs

test "hovering moves the outline, which is drawn where the cluster then lands" {
  tab = open_display(:basket)
  tab.click("Clementine row of 3")
  wait(1s)
  back_row: List<Point> = [Point(0, 2, -2), Point(1, 1, -2), Point(2, 0, -2)]
  corner = dot_of(tab, back_row[2])
  beside_dot = corner + Dot { x: 20.0, y: 0.0 }
  expect not is_reddish(color_at(tab, beside_dot))
  point_at(tab, corner)
  wait(100ms)
  expect is_reddish(color_at(tab, beside_dot))
  tab.pointer_down()
  tab.pointer_up()
  expect saved_oranges(tab, :clementine) == back_row
}

fn is_reddish(color: TestColor) -> Bool { color.r > color.g + 80 }

test "a cluster stays on the gap that was clicked, though the mouse shifts before the next click" {
  tab = open_display(:barrow)
  tab.click("Blood bend of 3")
  wait(100ms)
  gap = Point(-1, -1, 0)
  for (shift, gaps_left) in [(0.0, 20), (1.0, 17)] {
    press_at(tab, dot_of(tab, gap) + Dot { x: shift, y: 0.0 })
    expect gap_count(tab) == gaps_left
  }

  expect saved_oranges(tab, :blood)?.has(gap) == true
}

// The Blood is picked up flat, so it has to tumble to reach the top gap.
fn open_with_blood_at_top() -> BrowserTab {
  tab = open_display(:barrow)
  tab.set_reduced_motion(true)
  click_in_crate(tab, "Blood")
  wait(100ms)
  press_at(tab, dot_of(tab, top))
  expect caption(tab) == "The Blood bend leans through layers 2 to 4."
  tab
}

test "an aim that's set by a click stays put while the mouse goes to Lower in" {
  set_time_limit(2m)

  tab = open_with_blood_at_top()
  box = tab.bounding_box(css(canvas))
  (from, to) = (dot_of(tab, top), middle_of(tab, "Lower in") - Dot { x: box.x, y: box.y })
  for step in 1..30 {
    dot = from + (to - from) * (F64(step) / 30.0)
    if dot.y < box.height { point_at(tab, dot) }
  }

  expect caption(tab) == "The Blood bend leans through layers 2 to 4."
  tab.click("Lower in")
  expect saved_oranges(tab, :blood)?.has(top) == true
}

// Whether the outline goes to another spot as the mouse passes over the barrow's gaps.
fn follows_mouse(tab: BrowserTab) -> Bool {
  (seen, before) = (lens_of(tab), caption(tab))
  seen.stand.positions.any(gap => {
    point_at(tab, seen.see(gap))
    caption(tab) != before
  })
}

test "hovering aims again after a tumble, a slide or a fresh pick" {
  set_time_limit(3m)

  tab = open_with_blood_at_top()
  keys: List<Text> = each(["n"], ["r", "shift+r"], ["s"], ["escape", "c", "c", "c", "c"])
  for key in keys { tab.press(key) }
  expect caption(tab).starts_with("The Blood") and follows_mouse(tab)
}

test "a click on another gap sets a new aim, which stays put too" {
  set_time_limit(2m)

  tab = open_with_blood_at_top()
  corner = Point(0, -3, -3)
  press_at(tab, dot_of(tab, corner))
  expect gap_count(tab) == 20 and not follows_mouse(tab)
  tab.click("Lower in")
  expect saved_oranges(tab, :blood)?.has(corner) == true
}

test "dragging the cluster in hand from the crate picks it up afresh" {
  set_time_limit(2m)

  tab = open_with_blood_at_top()
  tab.hover("Blood bend of 3")
  tab.pointer_down()
  expect follows_mouse(tab)
  tab.pointer_up()
  expect gap_count(tab) == 17
}

test "wherever the mouse goes, a cluster lands just where the last click on a gap aimed it" {
  set_time_limit(5m)

  (shown, cluster) = each((Display.basket, Variety.blood), (Display.barrow, Variety.king))
  (tab, pile) = (open_display(shown), shown.empty_stack())
  tab.set_reduced_motion(true)
  seen = lens_of(tab)
  var aims = 0
  for gap in pile.gaps() {
    // A click where a hover has brought the outline would lower the cluster, so a finger does
    // those.
    var held = Hand.pick_up(pile, Int(cluster))
    is_finger = held.spots
      .flat_map(spot => spot)
      .any(orange => { seen.see(orange).distance(seen.see(gap)) <= seen.scale / 2.0 })

    if held.spot()?.has(gap) == true or not held.reach_for(gap) { continue }
    click_in_crate(tab, cluster.label)
    wait(50ms)
    press_at(tab, seen.see(gap), is_finger: is_finger)
    for corner in pile.pyramid.corners(1) { point_at(tab, seen.see(corner)) }
    tab.click("Lower in")
    expect saved_oranges(tab, cluster) == held.spot()
    tab.click("Undo")
    aims += 1
  }

  expect aims >= 5
}

test "the mouse doesn't knock a hinted cluster off its spot" {
  set_time_limit(2m)

  tab = open_display(:harvest)
  tab.click("Tarocco row of 3")
  tab.click("Hint")
  wait(100ms)
  expect tab.is_enabled("Slide")
  box = tab.bounding_box(css(canvas))
  for step in 3..=7 {
    for height in [0.4, 0.55, 0.7] {
      tab.point_at(css(canvas), box.width * F64(step) / 10.0, box.height * height)
      expect caption(tab).starts_with("Hint: ")
    }
  }
}

test "a hint stays put even when it's dragged from the crate, or has been slid away and back" {
  set_time_limit(2m)

  tab = open_display(:barrow)
  click_in_crate(tab, "Blood")
  tab.click("Hint")
  hold_still(tab)
  if each(true, false) {
    tab.hover("Blood bend of 3")
    tab.pointer_down()
  } else {
    tab.press("s")
    expect not caption(tab).starts_with("Hint: ")
    while not caption(tab).starts_with("Hint: ") { tab.press("s") }
  }

  expect caption(tab).starts_with("Hint: ") and not follows_mouse(tab)
}
