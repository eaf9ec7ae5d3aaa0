import test_tabs { BrowserTab, css, open_tab }
import ./helpers { open_display }

with test_tabs

test "the largest display fits across a phone, with its pyramid, tools and crate on one screen" {
  tab = open_display(:orangery)
  (width, height) = each((390, 760), (320, 640), (768, 1024), (1024, 640))
  tab.resize(width, height)
  expect not tab.overflows_horizontally(css("html"))
  expect not tab.overflows_horizontally(css(".tools button"))
  crate = tab.bounding_box(css(".crate"))
  expect crate.y + crate.height <= F64(height)
  expect tab.bounding_box(css("#pyramid")).height >= 270.0
}

test "clicking about at random never breaks the page" {
  set_time_limit(2m)

  open_tab("/").run_random_steps(80)
}

test "on a phone, the caption is clear of Exploded view" {
  tab = open_tab("/")
  tab.resize(390, 800)
  expect not tab.bounding_box(css("#caption")).overlaps(tab.bounding_box("Exploded view"))
}

// Every control and every piece of writing, with the crate counted as one since it scrolls.
const parts =
  "button:not(.crate *), .crate, #caption, #buried, .finale h2, .finale p, .advice h3, .advice p"

fn expect_no_overlaps(tab: BrowserTab) {
  boxes = tab.bounding_boxes(css(parts))
  for i, box in boxes { expect boxes[..i].filter(other => other.overlaps(box)) == [] }
}

test "no control or writing lies over another, in a window of any shape" {
  set_time_limit(3m)

  tab = open_tab("/")
  for key in ["r", "down", "h"] { tab.press(key) }
  expect tab.is_visible(css("#buried"))
  for width in [320, 360, 390, 568, 667, 800, 932, 1280] {
    for height in [375, 540, 640, 800] {
      tab.resize(width, height)
      expect_no_overlaps(tab)
    }
  }
}

test "with a phone on its side, Lower in and Start over are on the screen" {
  tab = open_tab("/")
  tab.resize(800, 380)
  for box in ["Lower in", "Start over"].map(button => tab.bounding_box(button)) {
    expect box.y + box.height <= 380.0
  }
}
