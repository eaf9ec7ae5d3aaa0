import test_tabs { BrowserTab, becomes_true, css, open_tab, wait }
import ./helpers/board { reply, verdict }
import ./helpers/canvas { color_at, cross_red, dot_of, exploded, lens_of, point_at }
import ./helpers/shop {
  caption, clementine, finish_by_hints, gap_count, jaffa, navel, open_display, open_hardest_stack,
  saved_oranges,
}
import ./picture/lens { Dot }
import ./picture/variety { placement_of }
import ./rules/display { Display }
import ./rules/stack { Placement }

with test_tabs

// The board says this, and nothing more.
fn expect_board(tab: BrowserTab, heading: Str, sentence: Str) {
  expect verdict(tab) == heading and reply(tab) == sentence
  expect tab.count(css(".advice h3, .advice p")) == 2
}

test "following the hints finishes the pyramid" {
  tab = open_tab("/")
  expect_board(tab, "This can be finished.", "There’s a way to fit the 3 clusters that are left.")
  for _ in 0..2 {
    tab.click("Hint")
    tab.click("Lower in")
  }

  expect_board(tab, "This can be finished.", "The last cluster fits.")
  tab.click("Hint")
  tab.click("Lower in")
  expect gap_count(tab) == 0
}

test "a hint is for the cluster in hand, and goes with the player's own first move" {
  tab = open_tab("/")
  tab.click("Turn")
  tab.click("Lower in")
  for (cluster, words) in [(jaffa, "Hint: The Jaffa"), (clementine, "Hint: The Clementine")] {
    tab.click(cluster)
    tab.click("Hint")
    wait(100ms)
    point_at(tab, dot_of(tab, Point(-1, -1, -2)))
    expect caption(tab).starts_with(words)
    tab.click("Lower in")
  }

  expect gap_count(tab) == 0
}

test "with nothing in hand, the hint is for a cluster that lies lowest" {
  (shown, name) = each((Display.barrow, "Clementine"), (Display.window, "King"))
  tab = open_display(shown)
  expect becomes_true(2s, () => tab.is_enabled("Hint"))
  for key in ["escape", "h"] { tab.press(key) }
  expect caption(tab) == "Hint: The {name} row lies flat in layer 1."
}

test "a hint is forgotten once the stack has changed, even if the cluster goes back to its spot" {
  tab = open_tab("/")
  tab.click("Hint")
  hinted = caption(tab)
  tab.click("Lower in")
  tab.click(css(".crate .placed"))
  expect hinted == "Hint: {caption(tab)}"
}

test "a spot is no longer called a hint once the cluster has been tumbled" {
  tab = open_tab("/")
  tab.click("Hint")
  expect caption(tab).starts_with("Hint: ")
  tab.click("Next fit")
  expect caption(tab).starts_with("The Navel row")
}

test "there's no hint at a dead end, whose gaps are crossed until the move is undone" {
  // This bend cuts the back corner off from the gaps that the front row leaves.
  bend: List<Point> = [Point(0, 0, 0), Point(-1, 0, -1), Point(-2, -1, -1)]
  tab = open_display(:counter, placements: [placement_of(:clementine, bend)])
  tab.click(navel)
  tab.click("Lower in")

  expect_board(
    tab,
    "This can’t be finished.",
    "Nothing in the crate can reach 4 gaps, crossed in red. Undo a move, or lift a cluster out.",
  )
  expect tab.is_disabled("Hint")
  tab.click(jaffa)
  expect caption(tab) == "The Jaffa tight zigzag has no room at any angle."
  expect is_corner_crossed(tab)

  tab.click("Undo")
  expect verdict(tab) == "This can be finished." and tab.is_enabled("Hint")
  expect not is_corner_crossed(tab)
}

fn is_corner_crossed(tab: BrowserTab) -> Bool {
  wait(1s)
  color_at(tab, dot_of(tab, Point(-2, 0, -2))) == cross_red
}

// This stack can be finished, but the search takes about fifty frames to find out how. A slow
// device doesn't have that many in the time allowed.
fn open_hard_stack_slowly() -> BrowserTab {
  zigzag: List<Point> = [
    Point(0, 1, -3), Point(0, 0, -2), Point(-1, 0, -3), Point(-1, -1, -2), Point(-2, -1, -3),
  ]
  wave: List<Point> = [Point(0, 0, 0), Point(0, -1, -1), Point(1, -1, -2), Point(1, -2, -3)]
  tab = open_display(:harvest, placements: [
    placement_of(:king, zigzag),
    placement_of(:sudachi, wave),
  ])
  tab.set_frame_rate(4)
  tab
}

test "when time runs out the page doesn't know, and gives no hint until it has looked longer" {
  set_time_limit(2m)

  tab = open_hard_stack_slowly()
  wait(1s)
  expect verdict(tab) == "Let me think…" and tab.is_disabled("Hint")
  wait(2s)
  expect_board(tab, "I don’t know.", "I ran out of time before I found a way, or ruled one out.")
  tab.press("h")
  expect tab.is_disabled("Hint") and tab.is_disabled("Lower in")

  tab.set_frame_rate(60)
  wait(3s)
  expect verdict(tab) == "I don’t know."
  tab.click("Look longer")
  wait(2s)
  expect_board(tab, "This can be finished.", "There’s a way to fit the 11 clusters that are left.")
  tab.click("Hint")
  expect caption(tab).starts_with("Hint: ")
}

test "the page doesn't know each time that Look longer runs out, and carries on where it stopped" {
  set_time_limit(2m)

  // Each look has about ten frames, and a few more for the test's own steps.
  tab = open_hardest_stack()
  tab.set_frame_rate(1)
  wait(4s)
  for _ in 0..3 {
    expect verdict(tab) == "I don’t know." and tab.is_disabled("Hint")
    tab.click("Look longer")
    wait(9s)
    expect verdict(tab) == "Let me think…" and not tab.is_visible("Look longer")
    wait(3s)
  }

  expect verdict(tab) == "I don’t know."

  // A search that began again with each look would never get there.
  for _ in 0..10 {
    if tab.is_visible("Look longer") { tab.click("Look longer") }
    wait(12s)
  }

  expect verdict(tab) == "This can be finished." and tab.is_enabled("Hint")
}

test "a dead end that takes long to rule out is unknown until it has been" {
  set_time_limit(2m)

  // Every gap can be reached, and the search takes ten frames to try all the ways.
  spots: List<List<Point>> = [
    [Point(0, 1, -1), Point(0, 0, -2), Point(0, -1, -3), Point(0, -2, -4), Point(0, -3, -3)],
    [Point(1, -1, -4), Point(2, 0, -4), Point(1, 1, -4), Point(2, 2, -4), Point(1, 3, -4)],
    [Point(-1, -1, -4), Point(-1, -2, -3), Point(-1, -1, -2), Point(-1, 0, -1), Point(-1, 1, -2)],
    [Point(1, -3, -4), Point(2, -2, -4), Point(3, -1, -4), Point(4, 0, -4), Point(3, 0, -3)],
  ]
  tab = open_display(:harvest, placements: List.filled_by(4, cluster => Placement {
    cluster,
    oranges: spots[cluster],
  }))

  tab.set_frame_rate(1)
  wait(4s)
  expect gap_count(tab) == 35 and verdict(tab) == "I don’t know."
  tab.click("Look longer")
  wait(12s)
  expect_board(tab, "This can’t be finished.", "Undo a move, or lift a cluster out.")
  expect tab.is_disabled("Hint") and not tab.is_visible("Look longer")
}

test "a search that's interrupted says nothing about the next stack" {
  set_time_limit(2m)

  tab = open_hard_stack_slowly()
  wait(each(1s, 3s))
  tab.click("The counter, triangular, 10 oranges, finished")
  tab.set_frame_rate(60)
  wait(3s)
  expect_board(tab, "This can be finished.", "There’s a way to fit the 3 clusters that are left.")
  finish_by_hints(tab)
}

test "someone who follows the hints is never kept waiting, and Hint keeps the focus" {
  tab = open_display(:window)
  expect becomes_true(2s, () => tab.is_enabled("Hint"))
  always(
    () => verdict(tab) == "This can be finished.",
    () => for _ in 0..6 {
      tab.click("Hint")
      tab.press("down")
      expect tab.is_focused("Hint")
    },
  )

  expect reply(tab) == "The last cluster fits."
}

test "the search doesn't run out of time while the player is in another tab" {
  set_time_limit(2m)

  tab = open_hard_stack_slowly()
  tab.hide()
  wait(20s)
  tab.set_frame_rate(60)
  tab.show()
  wait(1500ms)
  expect verdict(tab) == "This can be finished."
}

test "each look lasts for its time on the screen, however long and often the tab is hidden" {
  set_time_limit(3m)

  (spells, away) = each((1, 1h), (3, 5s), (5, 700ms))
  tab = open_hardest_stack()
  tab.set_frame_rate(4)
  for look in [2s, 10s] {
    if look == 10s { tab.click("Look longer") }

    // The tab shows for a little under the look's time in all, and then for a little over.
    for _ in 0..spells {
      tab.hide()
      wait(away)
      tab.show()
      wait((look - 500ms) / spells)
      expect verdict(tab) == "Let me think…"
    }

    wait(2s)
    expect verdict(tab) == "I don’t know."
  }
}

test "a hint is ringed in green just where the cluster then lands" {
  tab = open_display(:basket)
  tab.click("Hint")
  tab.click("Exploded view")
  wait(1500ms)
  seen = lens_of(tab, camera: exploded)
  ringed = seen.stand.positions.filter(point => {
    [-1.0, 1.0].all(side => {
      color = color_at(tab, seen.see(point) + Dot { x: side * seen.radius(), y: 0.0 })
      (color.r, color.g, color.b) == (200, 245, 154)
    })
  })

  tab.click("Lower in")
  expect saved_oranges(tab, :navel)?.sorted() == ringed.sorted()
}
