import math
import test_tabs { BrowserTab, css, open_tab, wait }
import ./helpers/canvas {
  canvas, color_at, dot_of, front_left, front_right, is_navel, lens_of, point_at, press_at,
  put_finger_on, shows_navel, top,
}
import ./helpers/shop {
  caption, clementine, gap_count, jaffa, navel, open_display, open_shop, saved_oranges,
}
import ./picture/lens { Camera, Dot }
import ./picture/variety { placement_of }
import ./rules/lattice { Point }

with test_tabs

test "the page opens on the smallest pyramid" {
  tab = open_tab("/")
  expect tab.name_of(css(canvas)) == "A triangular pyramid of 3 layers, with 10 gaps"
}

test "a click on a gap tumbles the cluster to it, another lowers it in, and a third lifts it out" {
  tab = open_shop()
  press_at(tab, dot_of(tab, top))
  expect caption(tab) == "The Navel row leans through layers 1 to 3." and gap_count(tab) == 10
  expect not shows_navel(tab, top)
  press_at(tab, dot_of(tab, top))
  expect gap_count(tab) == 7 and shows_navel(tab, top) and not shows_navel(tab, Point(-1, -2, -1))
  press_at(tab, dot_of(tab, top))
  expect gap_count(tab) == 10 and not shows_navel(tab, top)
}

test "a finger does the same" {
  tab = open_shop()
  press_at(tab, dot_of(tab, top), is_finger: true)
  expect gap_count(tab) == 10
  press_at(tab, dot_of(tab, top), is_finger: true)
  expect gap_count(tab) == 7 and shows_navel(tab, top)
}

test "a drag turns the pyramid, and lowers nothing even if it ends on the outline" {
  tab = open_shop()
  point_at(tab, dot_of(tab, front_left))
  tab.pointer_down()
  point_at(tab, dot_of(tab, top))
  point_at(tab, dot_of(tab, front_right))
  tab.pointer_up()
  expect gap_count(tab) == 10
  tab.click("Lower in")
  expect gap_count(tab) == 7 and not shows_navel(tab, front_right)
}

test "a touch that's interrupted lowers nothing, and the next one works" {
  tab = open_shop()
  put_finger_on(tab, dot_of(tab, front_right))
  tab.cancel_touch()
  expect gap_count(tab) == 10
  press_at(tab, dot_of(tab, front_right), is_finger: true)
  expect gap_count(tab) == 7 and shows_navel(tab, front_right)
}

test "the wheel tumbles to the next angle that fits, and back" {
  tab = open_shop()
  tab.scroll_by(css(canvas), 0.0, 100.0)
  expect caption(tab) == "The Navel row leans through layers 1 to 3."
  wait(300ms)
  tab.scroll_by(css(canvas), 0.0, -100.0)
  expect caption(tab) == "The Navel row lies flat in layer 1."
}

// Where the Navel lands on the empty barrow, after these steps.
fn navel_after(steps: fn(BrowserTab)) -> List<Point> {
  tab = open_display(:barrow)
  steps(tab)
  tab.click("Lower in")
  landed = saved_oranges(tab, :navel) else panic("it has been lowered")
  tab.close()
  landed
}

test "three quick steps of the wheel tumble just as one N does" {
  set_time_limit(2m)

  (unmoved, next_fit) = (navel_after(_ => {}), navel_after(tab => tab.press("n")))
  wheeled = navel_after(tab => {
    for _ in 0..3 {
      tab.scroll_by(css(canvas), 0.0, 100.0)
      wait(30ms)
    }
  })

  expect unmoved != next_fit and wheeled == next_fit
}

test "while the table spins in a cheer, a click lifts the cluster that's drawn there" {
  tab = open_shop()
  for cluster in [jaffa, navel, clementine] {
    tab.click(cluster)
    tab.click("Lower in")
  }

  // Halfway round, the Clementine at the back corner is in front, where the Jaffa was.
  wait(1600ms)
  halfway = Camera { yaw: Camera {}.yaw + math.pi }
  press_at(tab, dot_of(tab, Point(-2, 0, -2), camera: halfway))
  expect caption(tab).starts_with("The Clementine")
}

test "with reduced motion, a cluster is in place by the next frame" {
  tab = open_shop()
  tab.set_reduced_motion(true)
  tab.click("Lower in")
  wait(50ms)
  expect is_navel(color_at(tab, dot_of(tab, front_right)))
}

test "a tap near the edge of the dashed outline lowers the cluster, and lifts none behind it" {
  row: List<Point> = [Point(-1, 1, -2), Point(0, 0, -2), Point(1, -1, -2)]
  tab = open_display(:basket, placements: [placement_of(:clementine, row)])
  tab.click("Navel corner of 4")
  wait(100ms)

  // This orange of the outline is in front of the row, which hides a gap that's nearer to the
  // finger.
  seen = lens_of(tab)
  near_edge = seen.see(Point(-1, 0, -1)) + Dot { x: 0.6 * seen.radius(), y: 0.0 }
  press_at(tab, near_edge, is_finger: true)
  expect saved_oranges(tab, :clementine) == row and gap_count(tab) == 7
}
