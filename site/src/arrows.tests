// What a pointer does on the arrows that mark a way out.
import test_tabs { BrowserTab, becomes_true, css, wait }
import ./helpers/board {
  ask, is_put_away, open_with_arrows, pin_buttons, reply, reply_to, thinking, to_lift, verdict,
  without_thinking,
}
import ./helpers/canvas { arrows, dot_of, lens_of, on_canvas, point_at, press_at }
import ./helpers/shop {
  click_in_crate, gap_count, has_all_but, in_hand, open_dead_end, saved_oranges,
}
import ./picture/lens { Camera, Dot }
import ./picture/variety { Variety }
import ./rules/dead_ends { DeadEnd }
import ./rules/lattice { Point }

with test_tabs

// The middle one of the Blood's oranges in stack A, which is hidden behind the Navel.
const behind_navel = Point(-2, 0, -2)

// This many pixels to the left of that orange's patch.
fn left_of_patch(tab: BrowserTab, pixels: F64) -> Dot {
  lens = lens_of(tab)
  lens.see(behind_navel) - Dot { x: 0.42 * lens.radius() + pixels, y: 0.0 }
}

test "a click on an arrow lifts its cluster and not the one in front, and one Undo puts it back" {
  tab = open_with_arrows(:a)
  without_thinking(tab, () => press_at(tab, dot_of(tab, behind_navel)))
  expect in_hand(tab) == ["Blood"] and has_all_but(tab, :a, [:blood])
  expect verdict(tab) == "This can be finished."
  tab.click("Undo")
  expect has_all_but(tab, :a, []) and tab.is_disabled("Undo")
}

test "a finger may miss an arrow by four pixels but not by ten, and a mouse may not" {
  set_time_limit(2m)

  (is_finger, pixels, cluster): (Bool, F64, Variety) =
    each((true, 4.0, :blood), (false, 4.0, :navel), (true, 10.0, :navel), (false, -1.0, :blood))
  tab = open_with_arrows(:a)
  press_at(tab, left_of_patch(tab, pixels), is_finger: is_finger)
  expect in_hand(tab) == [cluster.label] and has_all_but(tab, :a, [cluster]) and is_put_away(tab)
}

test "a drag from an arrow only turns the table, and the arrow can be clicked where it ends up" {
  tab = open_with_arrows(:a)
  start = dot_of(tab, behind_navel)
  point_at(tab, start)
  tab.pointer_down()
  point_at(tab, start + Dot { x: 100.0, y: 0.0 })
  tab.pointer_up()
  expect arrows(tab) != DeadEnd.a.oranges_of([:blood]).sorted()
  expect has_all_but(tab, :a, []) and in_hand(tab) == [] and to_lift(tab) == ["Blood"]
  press_at(tab, dot_of(tab, behind_navel, camera: Camera { yaw: Camera {}.yaw + 0.8 }))
  expect in_hand(tab) == ["Blood"] and has_all_but(tab, :a, [:blood])
}

test "once the answer is put away, there's no arrow to click" {
  tab = open_with_arrows(:a)
  tab.click("Way out")
  wait(50ms)
  press_at(tab, dot_of(tab, behind_navel))
  expect in_hand(tab) == ["Navel"] and has_all_but(tab, :a, [:navel])
}

test "while he thinks again, there's no arrow to click" {
  set_time_limit(2m)

  // Both of the best answers have the Bergamot, and this orange of it is behind the Cara Cara.
  tab = open_with_arrows(:d)
  tab.click("Pin Tarocco")
  wait(50ms)
  expect reply(tab) == thinking
  press_at(tab, dot_of(tab, Point(0, 1, -3)))
  expect in_hand(tab) == ["Cara Cara"] and has_all_but(tab, :d, [:cara_cara])
}

test "an arrow swaps the cluster in hand, and keeps the pins and the rest of the answer" {
  set_time_limit(5m)

  (spread, orange) = (each(0.0, 1.0), DeadEnd.c.oranges_of([:bergamot])[each(0..4)])
  tab = open_dead_end(:c)
  tab.resize(1280, 800)
  tab.set_reduced_motion(true)
  click_in_crate(tab, "Oroblanco")
  _ = ask(tab)
  _ = reply_to(tab, "Pin Clementine")
  if spread == 1.0 { tab.click("Exploded view") }
  wait(50ms)
  without_thinking(tab, () => press_at(tab, dot_of(tab, orange, camera: Camera { spread })))
  expect in_hand(tab) == ["Bergamot"] and has_all_but(tab, :c, [:bergamot])
  expect saved_oranges(tab, :oroblanco) is none and to_lift(tab) == ["Blood", "Tarocco", "Satsuma"]
  expect pin_buttons(tab) == ["Unpin Clementine", "Pin Blood", "Pin Tarocco", "Pin Satsuma"]
}

fn labels_of(clusters: [Variety]) -> List<Text> { clusters.map(cluster => Text(cluster.label)) }

fn named_in(tab: BrowserTab) -> List<Variety> {
  names = to_lift(tab)
  Variety.all.filter(cluster => names.has(cluster.label))
}

test "six arrows, each followed by Escape, clear the way out of a hard stack" {
  set_time_limit(3m)

  tab = open_with_arrows(:d)
  clusters = named_in(tab)
  for at, cluster in clusters {
    press_at(tab, dot_of(tab, DeadEnd.d.oranges_of([cluster])[0]))
    expect in_hand(tab) == [cluster.label] and to_lift(tab) == labels_of(clusters[at + 1..])
    tab.press("escape")
    wait(50ms)
  }

  expect clusters.size == 6 and has_all_but(tab, :d, clusters)
  expect gap_count(tab) == 33 and verdict(tab) == "This can be finished."
}

test "each of a hard stack's 23 arrows lifts its own cluster, by mouse or on a phone" {
  set_time_limit(10m)

  (width, height, is_finger) = each((1280, 800, false), (360, 640, true))
  tab = open_dead_end(:d, is_touch: is_finger)
  tab.resize(width, height)
  tab.set_reduced_motion(true)
  _ = ask(tab)
  clusters = named_in(tab)
  expect clusters.size == 6 and DeadEnd.d.oranges_of(clusters).size == 23
  for cluster in clusters {
    others = labels_of(clusters.filter(other => other != cluster))
    for orange in DeadEnd.d.oranges_of([cluster]) {
      wait(50ms)
      press_at(tab, dot_of(tab, orange), is_finger: is_finger)
      expect in_hand(tab) == [cluster.label] and has_all_but(tab, :d, [cluster])
      expect to_lift(tab) == others
      tab.click("Undo")
      expect becomes_true(10s, () => tab.is_visible("Way out"))
      _ = ask(tab)
    }
  }
}

test "inside the dashed outline an arrow lifts nothing, until the cluster in hand is put back" {
  set_time_limit(2m)

  (is_finger, is_put_back) = (each(false, true), each(false, true))
  tab = open_with_arrows(:a)
  _ = reply_to(tab, "Pin Blood")
  click_in_crate(tab, "King")
  if is_put_back { tab.press("escape") }
  wait(50ms)

  // The King's outline is still where it was lifted from, round this one of the Navel's arrows.
  press_at(tab, dot_of(tab, Point(-1, -2, -1)), is_finger: is_finger)
  if is_put_back {
    expect in_hand(tab) == ["Navel"] and has_all_but(tab, :a, [:navel, :king])
  } else {
    expect in_hand(tab) == [] and has_all_but(tab, :a, [:king])
    expect pin_buttons(tab) == ["Unpin Blood", "Pin Navel"]
  }
}

test "an arrow inside the outline puts the cluster in hand back, and the next click lifts its own" {
  set_time_limit(3m)

  tab = open_with_arrows(:d)
  tab.set_reduced_motion(true)
  click_in_crate(tab, "Seville")
  wait(50ms)

  // The first of these is at about (515, 350) in the window, and the other is the Bergamot's
  // lowest.
  dot = dot_of(tab, each(Point(1, 0, -3), Point(-1, 1, -4)))
  is_finger = each(false, true)
  press_at(tab, dot, is_finger: is_finger)
  expect in_hand(tab) == [] and has_all_but(tab, :d, [:seville])
  expect to_lift(tab) == ["Bergamot", "Moro", "Sudachi", "Oroblanco", "Tarocco"]
  wait(1s)
  press_at(tab, dot, is_finger: is_finger)
  expect in_hand(tab) == ["Bergamot"] and has_all_but(tab, :d, [:seville, :bergamot])
  expect to_lift(tab) == ["Moro", "Sudachi", "Oroblanco", "Tarocco"]
}

test "a finger on an arrow inside the outline puts the cluster back, even over a gap's dot" {
  set_time_limit(2m)

  tab = open_with_arrows(:d)
  tab.set_reduced_motion(true)
  click_in_crate(tab, "Seville")
  wait(50ms)

  // It's on the middle of one of the Moro's arrows, or four pixels above the patch.
  seen = lens_of(tab)
  miss = Dot { x: 0.0, y: -each(0.0, 0.42 * seen.radius() + 4.0) }
  press_at(tab, seen.see(Point(2, 0, -4)) + miss, is_finger: true)
  expect in_hand(tab) == [] and has_all_but(tab, :d, [:seville]) and to_lift(tab).size == 5
}

test "Lower in still lowers a cluster whose outline is round an arrow" {
  tab = open_with_arrows(:a)
  _ = reply_to(tab, "Pin Blood")
  click_in_crate(tab, "King")
  point_at(tab, dot_of(tab, Point(-1, -2, -1)))
  tab.click("Lower in")
  expect has_all_but(tab, :a, [])
}

// This arrow of stack B's Jaffa is drawn over a gap, which the King can fill as it's picked
// up.
const over_gap = Point(0, 1, -3)

test "an arrow wins over a gap in the same place, and hovering on it brings no outline there" {
  tab = open_with_arrows(:b)
  click_in_crate(tab, "King")
  wait(50ms)
  press_at(tab, dot_of(tab, over_gap), is_finger: each(false, true))
  expect in_hand(tab) == ["Jaffa"]
    and has_all_but(tab, :b, [:jaffa])
    and saved_oranges(tab, :king) is none
}

test "a cluster that's dragged from the crate still drops into the gap at an arrow" {
  tab = open_with_arrows(:b)
  tab.hover(css(".crate button", text: "King"))
  tab.pointer_down()
  point_at(tab, dot_of(tab, over_gap))
  tab.pointer_up()
  back_row: List<Point> = [Point(0, 3, -3), Point(1, 2, -3), Point(2, 1, -3), Point(3, 0, -3)]
  expect saved_oranges(tab, :king) == back_row and has_all_but(tab, :b, [])
}

test "a click that slips off an arrow, or onto one, lifts that arrow's cluster" {
  tab = open_with_arrows(:a)
  (down, up) = each((-0.5, 1.5), (1.5, -0.5))
  point_at(tab, left_of_patch(tab, down))
  tab.pointer_down()
  point_at(tab, left_of_patch(tab, up))
  tab.pointer_up()
  expect in_hand(tab) == ["Blood"] and has_all_but(tab, :a, [:blood])
}

test "an arrow lifts nothing if its answer goes during the click" {
  tab = open_with_arrows(:a)
  point_at(tab, dot_of(tab, behind_navel))
  tab.pointer_down()
  tab.press("w")
  wait(50ms)
  tab.pointer_up()
  expect in_hand(tab) == [] and has_all_but(tab, :a, []) and is_put_away(tab)
}

test "an arrow can be clicked straight after a cluster is lowered" {
  tab = open_dead_end(:a)
  click_in_crate(tab, "King")
  wait(50ms)
  press_at(tab, dot_of(tab, Point(-2, -2, -2)))
  expect has_all_but(tab, :a, []) and ask(tab) == "Lift 1 cluster: the Blood."
  wait(50ms)
  press_at(tab, dot_of(tab, behind_navel))
  expect in_hand(tab) == ["Blood"] and has_all_but(tab, :a, [:blood])
}

test "on a phone, an arrow can be tapped when it's turned into the corner with Exploded view" {
  set_time_limit(2m)

  tab = open_dead_end(:c, is_touch: true)
  tab.resize(390, 800)
  _ = ask(tab)
  for _ in 0..3 { tab.press("shift+down") }
  for _ in 0..10 { tab.press("right") }
  wait(50ms)
  corner = dot_of(tab, Point(-5, -5, 0), camera: Camera { yaw: Camera {}.yaw + 1.5, pitch: 0.15 })
  dot = corner + Dot { x: 4.0, y: 4.0 }
  (in_window, box) = (on_canvas(tab, dot), tab.bounding_box(css(".explode")))
  expect in_window.x > box.x and in_window.y > box.y
  press_at(tab, dot, is_finger: true)
  expect in_hand(tab) == ["Clementine"] and has_all_but(tab, :c, [:clementine])
  tab.tap("Exploded view")
  expect tab.attribute("Exploded view", "aria-pressed") == "true"
}
