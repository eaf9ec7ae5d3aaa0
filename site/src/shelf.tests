import test_tabs { BrowserTab, css, open_blank_tab, open_tab, role, wait }
import ./helpers/canvas { canvas, top }
import ./helpers/shop { clementine, finish_by_hints, gap_count, jaffa, navel, open_display }
import ./picture/variety { placement_of }
import ./rules/lattice { Point }

with test_tabs

const basket = "The basket, square, 14 oranges"

test "each success brings a larger display, up to the last" {
  set_time_limit(3m)

  tab = open_tab("/")
  expect tab.is_disabled(basket)
  var sizes = List<Int>()
  loop {
    sizes.push(gap_count(tab))
    finish_by_hints(tab)
    if tab.count(css(".finale button")) == 0 { break }
    tab.click(css(".finale button"))
  }

  expect sizes == [10, 14, 20, 30, 35, 55, 56]
  expect tab.is_visible("The orangery is finished!") and tab.count(css("nav .finished")) == 7
}

test "the grocer counts the clusters that lean" {
  tab = open_tab("/")
  for cluster in [jaffa, navel, clementine] {
    tab.click(cluster)
    tab.click("Lower in")
  }

  expect tab.is_visible("All 3 clusters are flat, and you leaned 2 of them through the layers.")
  expect tab.is_disabled("Hint") and tab.is_focused("Next: The basket, 14 oranges")
}

test "a display stays earned when the one before it is taken apart" {
  tab = open_tab("/")
  finish_by_hints(tab)
  tab.click("Start over")
  tab.reload()
  expect gap_count(tab) == 10 and tab.is_visible("The counter, triangular, 10 oranges, finished")
  expect tab.is_enabled(basket) and tab.is_disabled("The barrow, triangular, 20 oranges")
}

test "each display keeps its own stack, even after a reload, and Undo doesn't cross between them" {
  tab = open_display(:basket)
  tab.click("Lower in")
  tab.click("The counter, triangular, 10 oranges, finished")
  expect gap_count(tab) == 10 and tab.is_disabled("Undo")
  tab.click("Lower in")
  tab.reload()
  expect gap_count(tab) == 7
  tab.click(basket)
  expect tab.name_of(css(canvas)) == "A square pyramid of 3 layers, with 10 gaps"
}

test "a move in another tab shows here, and takes the place of what was in hand" {
  (here, there) = (open_tab("/"), open_tab("/"))
  here.click("Lower in")
  here.click(clementine)
  expect gap_count(there) == 7
  there.click(jaffa)
  there.click("Lower in")
  expect gap_count(here) == 3 and here.is_disabled("Lower in") and here.is_disabled("Undo")
}

test "the last display stays open once it's finished, even if another tab had wiped the save" {
  set_time_limit(2m)

  tab = open_display(:orangery)
  tab.store(:local, "progress", "\{}")
  expect tab.is_disabled(basket)
  finish_by_hints(tab)
  tab.reload()
  expect tab.is_visible("The orangery is finished!") and tab.is_enabled("{basket}, finished")
}

test "saved clusters that overlap or are bent go back in the crate" {
  under_top = Point(-1, -1, 0)
  tab = open_display(:counter, placements: [
    placement_of(:navel, [top, under_top, Point(-2, -2, 0)]),
    placement_of(:clementine, [top, under_top, Point(-2, -1, -1)]),
    placement_of(:jaffa, [Point(-2, 0, -2), Point(0, -2, -2)]),
    placement_of(:sudachi, []),  // The counter has none.
  ])
  expect gap_count(tab) == 7 and tab.is_visible(clementine) and tab.is_visible(jaffa)
}

test "the page can be played when its save can't be read or written" {
  tab = open_blank_tab()
  tab.store(:local, "progress", "oranges")
  tab.visit("/")
  tab.set_storage_full(true)
  finish_by_hints(tab)
  tab.click("Next: The basket, 14 oranges")
  tab.click("Lower in")
  tab.click("The counter, triangular, 10 oranges, finished")
  expect gap_count(tab) == 0
  tab.click(basket)
  expect gap_count(tab) == 10
}

// Where each orange of a display's picture is within it, to a tenth of a pixel.
fn picture_of(tab: BrowserTab, shown: Display) -> List<(F64, F64)> {
  picture = "nav button:nth-child({Int(shown) + 1}) svg"
  frame = tab.bounding_box(css(picture))
  tab.bounding_boxes(css("{picture} circle")).map(box => {
    ((10.0 * (box.x - frame.x)).round() / 10.0, (10.0 * (box.y - frame.y)).round() / 10.0)
  })
}

test "the counter and the basket have different pictures" {
  tab = open_tab("/")
  expect picture_of(tab, :counter) != picture_of(tab, :basket)
}

test "each display's picture is its own and shows its base, which its label and tooltip name" {
  set_time_limit(3m)

  tab = open_display(:orangery)
  pictures = Display.all.map(shown => picture_of(tab, shown))
  bases = ["triangular", "square", "triangular", "square", "triangular", "square", "triangular"]
  for i, picture in pictures {
    expect not pictures[..i].has(picture) and picture.size == Display.all[i].size()

    // A square's far side is as long as its near one, and a triangle comes to a point.
    (heights, side) = (picture.map(((_, y)) => y).sorted(), Display.all[i].layers)
    expect heights.count(y => y == heights.last()) == side
    expect heights.count(y => y == heights[0]) == if bases[i] == "square" { side } else { 1 }

    button = css("nav button:nth-child({i + 1})")
    expect tab.name_of(button).starts_with("{Display.all[i].title}, {bases[i]}, ")
    tab.hover(button)
    wait(400ms)
    expect tab.texts(role(:tooltip)) == [tab.name_of(button)]
  }
}
