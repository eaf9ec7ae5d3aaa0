// The layers drawn apart, with the marks on their buried gaps and their labels.
import math
import test_tabs { BrowserTab, css, wait }
import ./helpers/canvas {
  buried_blue, canvas, color_at, cross_red, dot_of, exploded, lens_of, painted_in, press_at,
  shows_navel, top,
}
import ./helpers/shop { open_display, open_shop }
import ./picture/labels { Area }
import ./picture/lens { Dot }
import ./rules/display { Display }
import ./rules/hand { Hand }
import ./rules/lattice { Point }
import ./rules/search { Search }
import ./rules/stack { Placement }

with test_tabs

test "the exploded view draws the layers apart" {
  tab = open_shop()
  press_at(tab, dot_of(tab, top))
  press_at(tab, dot_of(tab, top))
  expect shows_navel(tab, top) and not shows_navel(tab, top, camera: exploded)
  tab.click("Exploded view")
  expect shows_navel(tab, top, camera: exploded) and not shows_navel(tab, top)
}

test "gaps under an orange are counted, and the exploded view marks them" {
  tab = open_shop()
  expect tab.count(css("#buried")) == 0
  tab.click("Turn")
  tab.click("Lower in")
  expect tab.texts(css("#buried")) == ["4 buried gaps"]
  tab.click("Exploded view")
  wait(1500ms)
  expect painted_in(tab, buried_blue, camera: exploded)
    == [Point(-2, -1, -1), Point(-1, -1, -2), Point(-1, -1, 0), Point(0, -1, -1)]
}

test "in a square pyramid, each buried gap is painted blue, or red if nothing can reach it" {
  set_time_limit(2m)

  // Four clusters each go as high as they can, which leaves a dead end under them.
  var pile = Display.window.empty_stack(), placements = List<Placement>()
  for cluster in 0..4 {
    var held = Hand.pick_up(pile, cluster)
    for gap in reverse pile.gaps() {
      if held.reach_for(gap) { break }
    }

    placements.push(held.placement() else panic("it has reached a spot"))
    expect pile.place(placements[cluster])
  }

  crossed = Search(pile).unreachable_gaps()
  blue = pile.buried_gaps().filter(gap => not crossed.has(gap))
  expect not crossed.is_empty() and not blue.is_empty()

  tab = open_display(:window, placements: placements)
  tab.click("Exploded view")
  wait(1500ms)
  expect tab.texts(css("#buried")) == ["{pile.buried_gaps().size} buried gaps"]
  expect painted_in(tab, buried_blue, camera: exploded) == blue
  expect painted_in(tab, cross_red, camera: exploded) == crossed
}

test "on a phone, nothing is written across the gaps of the orangery's layer 5" {
  set_time_limit(3m)

  tab = open_display(:orangery)
  tab.set_reduced_motion(true)
  tab.resize(390, 800)
  tab.click("Exploded view")
  wait(100ms)
  seen = lens_of(tab, camera: exploded)

  // Round its dot, a gap's bubble is much fainter than writing.
  for dot in seen.stand.corners(4).map(gap => seen.see(gap)) {
    for step in 0..32 {
      angle = math.tau * F64(step) / 32.0
      expect color_at(tab, dot + Dot { x: angle.cos(), y: angle.sin() } * 5.0).a < 150
    }
  }
}

// Whether there's chalk somewhere along the middle of this area, between two shares of its width.
fn has_writing(tab: BrowserTab, area: Area, from: F64, to: F64) -> Bool {
  List.filled_by(16, i => from + (to - from) * F64(i) / 16.0).any(share => {
    x = area.left + share * (area.right - area.left)
    color = color_at(tab, Dot { x, y: (area.top + area.bottom) / 2.0 })
    color.a > 70 and color.b > 120
  })
}

test "on a phone, each label is written in its clear place, all through a turn of the table" {
  set_time_limit(10m)

  shown = each(Display.harvest, Display.orangery)
  (width, height) = each((390, 800), (360, 640), (667, 375))
  tab = open_display(shown)
  tab.set_reduced_motion(true)
  tab.resize(width, height)
  for key in ["n", "n", "t", "n", "down", "e"] { tab.press(key) }
  expect tab.is_visible(css("#buried"))
  (box, corner) = (tab.bounding_box(css(canvas)), tab.bounding_box(css(".explode")))
  (left, top_edge) = (corner.x - box.x, corner.y - box.y)
  buttons = Area {
    left,
    top: top_edge,
    right: left + corner.width,
    bottom: top_edge + corner.height,
  }

  var camera = exploded
  for _ in 0..14 {
    wait(50ms)
    placed = labels.place(lens_of(tab, camera: camera), [buttons])
    expect placed.size == shown.layers - 1
    for label in placed {
      expect has_writing(tab, label.area, 0.0, 0.25) and has_writing(tab, label.area, 0.75, 1.0)
    }

    for _ in 0..3 { tab.press("right") }
    camera.orbit(0.45, 0.0)
  }
}
