import math
import test_tabs { BrowserTab, TestColor, css, open_tab, wait }
import ./helpers/canvas {
  buried_blue, canvas, color_at, cross_red, dot_of, exploded, is_navel, lens_of, middle_of,
  painted_in, point_at, press_at, put_finger_on, shows_navel,
}
import ./helpers/shop {
  caption, clementine, click_in_crate, gap_count, jaffa, navel, open_display, open_shop,
  saved_oranges,
}
import ./picture/labels { Area }
import ./picture/lens { Camera, Dot, Lens }
import ./picture/variety { Variety, placement_of }
import ./rules/display { Display }
import ./rules/hand { Hand }
import ./rules/lattice { Point }
import ./rules/search { Search }
import ./rules/stack { Placement }

with test_tabs

const top = Point(0, 0, 0)
const front_left = Point(-2, -2, 0)
const front_right = Point(0, -2, -2)

test "the page opens on the smallest pyramid" {
  tab = open_tab("/")
  expect tab.name_of(css(canvas)) == "A triangular pyramid of 3 layers, with 10 gaps"
}

test "a click on a gap tumbles the cluster to it, another lowers it in, and a third lifts it out" {
  tab = open_shop()
  press_at(tab, dot_of(tab, top))
  expect caption(tab) == "The Navel row leans through layers 1 to 3." and gap_count(tab) == 10
  expect not shows_navel(tab, top)
  press_at(tab, dot_of(tab, top))
  expect gap_count(tab) == 7 and shows_navel(tab, top) and not shows_navel(tab, Point(-1, -2, -1))
  press_at(tab, dot_of(tab, top))
  expect gap_count(tab) == 10 and not shows_navel(tab, top)
}

test "a finger does the same" {
  tab = open_shop()
  press_at(tab, dot_of(tab, top), is_finger: true)
  expect gap_count(tab) == 10
  press_at(tab, dot_of(tab, top), is_finger: true)
  expect gap_count(tab) == 7 and shows_navel(tab, top)
}

test "the exploded view draws the layers apart" {
  tab = open_shop()
  press_at(tab, dot_of(tab, top))
  press_at(tab, dot_of(tab, top))
  expect shows_navel(tab, top) and not shows_navel(tab, top, camera: exploded)
  tab.click("Exploded view")
  expect shows_navel(tab, top, camera: exploded) and not shows_navel(tab, top)
}

test "gaps under an orange are counted, and the exploded view marks them" {
  tab = open_shop()
  expect tab.count(css("#buried")) == 0
  tab.click("Turn")
  tab.click("Lower in")
  expect tab.texts(css("#buried")) == ["4 buried gaps"]
  tab.click("Exploded view")
  wait(1500ms)
  expect painted_in(tab, buried_blue, camera: exploded)
    == [Point(-2, -1, -1), Point(-1, -1, -2), Point(-1, -1, 0), Point(0, -1, -1)]
}

test "in a square pyramid, each buried gap is painted blue, or red if nothing can reach it" {
  set_time_limit(2m)

  // Four clusters each go as high as they can, which leaves a dead end under them.
  var pile = Display.window.empty_stack(), placements = List<Placement>()
  for cluster in 0..4 {
    var held = Hand.pick_up(pile, cluster)
    for gap in reverse pile.gaps() {
      if held.reach_for(gap) { break }
    }

    placements.push(held.placement() else panic("it has reached a spot"))
    expect pile.place(placements[cluster])
  }

  crossed = Search(pile).unreachable_gaps()
  blue = pile.buried_gaps().filter(gap => not crossed.has(gap))
  expect not crossed.is_empty() and not blue.is_empty()

  tab = open_display(:window, placements: placements)
  tab.click("Exploded view")
  wait(1500ms)
  expect tab.texts(css("#buried")) == ["{pile.buried_gaps().size} buried gaps"]
  expect painted_in(tab, buried_blue, camera: exploded) == blue
  expect painted_in(tab, cross_red, camera: exploded) == crossed
}

test "a hint is ringed in green just where the cluster then lands" {
  tab = open_display(:basket)
  tab.click("Hint")
  tab.click("Exploded view")
  wait(1500ms)
  seen = lens_of(tab, camera: exploded)
  ringed = seen.stand.positions.filter(point => {
    [-1.0, 1.0].all(side => {
      color = color_at(tab, seen.see(point) + Dot { x: side * seen.radius(), y: 0.0 })
      (color.r, color.g, color.b) == (200, 245, 154)
    })
  })

  tab.click("Lower in")
  expect saved_oranges(tab, :navel)?.sorted() == ringed.sorted()
}

test "a drag turns the pyramid, and lowers nothing even if it ends on the ghost" {
  tab = open_shop()
  point_at(tab, dot_of(tab, front_left))
  tab.pointer_down()
  point_at(tab, dot_of(tab, top))
  point_at(tab, dot_of(tab, front_right))
  tab.pointer_up()
  expect gap_count(tab) == 10
  tab.click("Lower in")
  expect gap_count(tab) == 7 and not shows_navel(tab, front_right)
}

test "a touch that's interrupted lowers nothing, and the next one works" {
  tab = open_shop()
  put_finger_on(tab, dot_of(tab, front_right))
  tab.cancel_touch()
  expect gap_count(tab) == 10
  press_at(tab, dot_of(tab, front_right), is_finger: true)
  expect gap_count(tab) == 7 and shows_navel(tab, front_right)
}

test "a cluster can be dragged from the crate into the pyramid" {
  tab = open_shop()
  tab.hover(jaffa)
  tab.pointer_down()
  point_at(tab, dot_of(tab, Point(-1, -1, -2)))
  tab.pointer_up()
  expect gap_count(tab) == 6 and tab.is_visible("{jaffa}, in the pyramid")
  point_at(tab, dot_of(tab, top))
  expect gap_count(tab) == 6
}

test "a drag from the crate that's dropped elsewhere is forgotten" {
  tab = open_shop()
  tab.hover(jaffa)
  tab.pointer_down()
  tab.point_at(css("h1"), 5.0, 5.0)
  tab.pointer_up()
  point_at(tab, dot_of(tab, top))
  expect caption(tab) == "The Navel row lies flat in layer 1."
}

test "the wheel tumbles to the next angle that fits, and back" {
  tab = open_shop()
  tab.scroll_by(css(canvas), 0.0, 100.0)
  expect caption(tab) == "The Navel row leans through layers 1 to 3."
  wait(300ms)
  tab.scroll_by(css(canvas), 0.0, -100.0)
  expect caption(tab) == "The Navel row lies flat in layer 1."
}

test "while the table spins in a cheer, a click lifts the cluster that's drawn there" {
  tab = open_shop()
  for cluster in [jaffa, navel, clementine] {
    tab.click(cluster)
    tab.click("Lower in")
  }

  // Halfway round, the Clementine at the back corner is in front, where the Jaffa was.
  wait(1600ms)
  halfway = Camera { yaw: Camera {}.yaw + math.pi }
  press_at(tab, dot_of(tab, Point(-2, 0, -2), camera: halfway))
  expect caption(tab).starts_with("The Clementine")
}

test "hovering moves the ghost, which is drawn where the cluster then lands" {
  tab = open_display(:basket)
  tab.click("Clementine row of 3")
  wait(1s)
  back_row: List<Point> = [Point(0, 2, -2), Point(1, 1, -2), Point(2, 0, -2)]
  corner = dot_of(tab, back_row[2])
  beside_dot = corner + Dot { x: 20.0, y: 0.0 }
  expect not is_reddish(color_at(tab, beside_dot))
  point_at(tab, corner)
  wait(100ms)
  expect is_reddish(color_at(tab, beside_dot))
  tab.pointer_down()
  tab.pointer_up()
  expect saved_oranges(tab, :clementine) == back_row
}

fn is_reddish(color: TestColor) -> Bool { color.r > color.g + 80 }

test "with reduced motion, a cluster is in place by the next frame" {
  tab = open_shop()
  tab.set_reduced_motion(true)
  tab.click("Lower in")
  wait(50ms)
  expect is_navel(color_at(tab, dot_of(tab, front_right)))
}

test "a tap near the edge of the dashed outline lowers the cluster, and lifts none behind it" {
  row: List<Point> = [Point(-1, 1, -2), Point(0, 0, -2), Point(1, -1, -2)]
  tab = open_display(:basket, placements: [placement_of(:clementine, row)])
  tab.click("Navel corner of 4")
  wait(100ms)

  // This orange of the ghost is in front of the row, which hides a gap that's nearer to the finger.
  seen = lens_of(tab)
  near_edge = seen.see(Point(-1, 0, -1)) + Dot { x: 0.6 * seen.radius(), y: 0.0 }
  press_at(tab, near_edge, is_finger: true)
  expect saved_oranges(tab, :clementine) == row and gap_count(tab) == 7
}

test "a cluster stays on the gap that was clicked, though the mouse shifts before the next click" {
  tab = open_display(:barrow)
  tab.click("Blood bend of 3")
  wait(100ms)
  gap = Point(-1, -1, 0)
  for (shift, gaps_left) in [(0.0, 20), (1.0, 17)] {
    press_at(tab, dot_of(tab, gap) + Dot { x: shift, y: 0.0 })
    expect gap_count(tab) == gaps_left
  }

  expect saved_oranges(tab, :blood)?.has(gap) == true
}

// The Blood is picked up flat, so it has to tumble to reach the top gap.
fn open_with_blood_at_top() -> BrowserTab {
  tab = open_display(:barrow)
  tab.set_reduced_motion(true)
  click_in_crate(tab, "Blood")
  wait(100ms)
  press_at(tab, dot_of(tab, top))
  expect caption(tab) == "The Blood bend leans through layers 2 to 4."
  tab
}

test "an aim that's set by a click stays put while the mouse goes to Lower in" {
  set_time_limit(2m)

  tab = open_with_blood_at_top()
  box = tab.bounding_box(css(canvas))
  (from, to) = (dot_of(tab, top), middle_of(tab, "Lower in") - Dot { x: box.x, y: box.y })
  for step in 1..30 {
    dot = from + (to - from) * (F64(step) / 30.0)
    if dot.y < box.height { point_at(tab, dot) }
  }

  expect caption(tab) == "The Blood bend leans through layers 2 to 4."
  tab.click("Lower in")
  expect saved_oranges(tab, :blood)?.has(top) == true
}

// Whether the outline goes to another spot as the mouse passes over the barrow's gaps.
fn follows_mouse(tab: BrowserTab) -> Bool {
  (seen, before) = (lens_of(tab), caption(tab))
  seen.stand.positions.any(gap => {
    point_at(tab, seen.see(gap))
    caption(tab) != before
  })
}

test "hovering aims again after a tumble, a slide or a fresh pick" {
  set_time_limit(3m)

  tab = open_with_blood_at_top()
  keys: List<Text> = each(["n"], ["r", "shift+r"], ["s"], ["escape", "c", "c", "c", "c"])
  for key in keys { tab.press(key) }
  expect caption(tab).starts_with("The Blood") and follows_mouse(tab)
}

test "a click on another gap sets a new aim, which stays put too" {
  set_time_limit(2m)

  tab = open_with_blood_at_top()
  corner = Point(0, -3, -3)
  press_at(tab, dot_of(tab, corner))
  expect gap_count(tab) == 20 and not follows_mouse(tab)
  tab.click("Lower in")
  expect saved_oranges(tab, :blood)?.has(corner) == true
}

test "dragging the cluster in hand from the crate picks it up afresh" {
  set_time_limit(2m)

  tab = open_with_blood_at_top()
  tab.hover("Blood bend of 3")
  tab.pointer_down()
  expect follows_mouse(tab)
  tab.pointer_up()
  expect gap_count(tab) == 17
}

test "wherever the mouse goes, a cluster lands just where the last click on a gap aimed it" {
  set_time_limit(5m)

  (shown, cluster) = each((Display.basket, Variety.blood), (Display.barrow, Variety.king))
  (tab, pile) = (open_display(shown), shown.empty_stack())
  tab.set_reduced_motion(true)
  seen = lens_of(tab)
  var aims = 0
  for gap in pile.gaps() {
    // A click where a hover has brought the outline would lower the cluster, so a finger does
    // those.
    var held = Hand.pick_up(pile, Int(cluster))
    is_finger = held.spots
      .flat_map(spot => spot)
      .any(orange => { seen.see(orange).distance(seen.see(gap)) <= seen.scale / 2.0 })

    if held.spot()?.has(gap) == true or not held.reach_for(gap) { continue }
    click_in_crate(tab, cluster.label)
    wait(50ms)
    press_at(tab, seen.see(gap), is_finger: is_finger)
    for corner in pile.pyramid.corners(1) { point_at(tab, seen.see(corner)) }
    tab.click("Lower in")
    expect saved_oranges(tab, cluster) == held.spot()
    tab.click("Undo")
    aims += 1
  }

  expect aims >= 5
}

test "Escape calls off a drag from the crate" {
  tab = open_shop()
  tab.hover(jaffa)
  tab.pointer_down()
  point_at(tab, dot_of(tab, Point(-1, -1, -2)))
  tab.press("escape")
  point_at(tab, dot_of(tab, front_right))
  tab.pointer_up()
  expect gap_count(tab) == 10 and caption(tab) == "Pick a cluster from the crate."
}

// The stack, the cluster in hand, and what Undo and Redo could do.
fn state_of_play(tab: BrowserTab) -> (Text?, List<Text>, List<Text>) {
  held = tab.texts(css(`.crate [aria-pressed="true"]`))
  (tab.stored(:local, "progress"), held, tab.texts(css(".history button:enabled")))
}

test "whatever the keys do during a drag from the crate, moving the mouse doesn't undo it" {
  set_time_limit(3m)

  tab = open_display(:basket)
  tab.click("Lower in")
  (dragged, key) = each(
    ("Blood hook of 3", "down"),
    ("Blood hook of 3", "c"),
    ("Blood hook of 3", "escape"),
    ("Navel corner of 4, in the pyramid", "ctrl+z"),
  )

  tab.hover(dragged)
  tab.pointer_down()
  tab.point_at(css(canvas), 20.0, 400.0)
  tab.press(key)
  after_key = state_of_play(tab)
  tab.point_at(css(canvas), 30.0, 400.0)
  expect state_of_play(tab) == after_key
}

test "a drag from one display's crate takes nothing from another's" {
  set_time_limit(2m)

  // The counter has a second cluster of its own, but no fourth.
  tab = open_display(:basket)
  tab.hover(each("Clementine row of 3", "Blood hook of 3"))
  tab.pointer_down()
  tab.press_in("The counter, triangular, 10 oranges, finished", "enter")
  point_at(tab, dot_of(tab, front_right))
  tab.pointer_up()
  expect gap_count(tab) == 10 and caption(tab) == "The Navel row lies flat in layer 1."
}

test "on a phone, nothing is written across the gaps of the orangery's layer 5" {
  set_time_limit(3m)

  tab = open_display(:orangery)
  tab.set_reduced_motion(true)
  tab.resize(390, 800)
  tab.click("Exploded view")
  wait(100ms)
  seen = lens_of(tab, camera: exploded)

  // Round its dot, a gap's bubble is much fainter than writing.
  for dot in seen.stand.corners(4).map(gap => seen.see(gap)) {
    for step in 0..32 {
      angle = math.tau * F64(step) / 32.0
      expect color_at(tab, dot + Dot { x: angle.cos(), y: angle.sin() } * 5.0).a < 150
    }
  }
}

// Whether there's chalk somewhere along the middle of this area, between two shares of its width.
fn has_writing(tab: BrowserTab, area: Area, from: F64, to: F64) -> Bool {
  List.filled_by(16, i => from + (to - from) * F64(i) / 16.0).any(share => {
    x = area.left + share * (area.right - area.left)
    color = color_at(tab, Dot { x, y: (area.top + area.bottom) / 2.0 })
    color.a > 70 and color.b > 120
  })
}

test "on a phone, each label is written in its clear place, all through a turn of the table" {
  set_time_limit(10m)

  shown = each(Display.harvest, Display.orangery)
  (width, height) = each((390, 800), (360, 640), (667, 375))
  tab = open_display(shown)
  tab.set_reduced_motion(true)
  tab.resize(width, height)
  for key in ["n", "n", "t", "n", "down", "e"] { tab.press(key) }
  expect tab.is_visible(css("#buried"))
  (box, corner) = (tab.bounding_box(css(canvas)), tab.bounding_box(css(".explode")))
  (left, top_edge) = (corner.x - box.x, corner.y - box.y)
  buttons = Area {
    left,
    top: top_edge,
    right: left + corner.width,
    bottom: top_edge + corner.height,
  }

  var camera = exploded
  for _ in 0..14 {
    wait(50ms)
    placed = labels.place(lens_of(tab, camera: camera), [buttons])
    expect placed.size == shown.layers - 1
    for label in placed {
      expect has_writing(tab, label.area, 0.0, 0.25) and has_writing(tab, label.area, 0.75, 1.0)
    }

    for _ in 0..3 { tab.press("right") }
    camera.orbit(0.45, 0.0)
  }
}
