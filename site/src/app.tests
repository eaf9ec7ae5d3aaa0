import test_tabs { BrowserTab, becomes_true, css, open_tab, wait }
import ./helpers { finish_by_hints, gap_count, open_display, open_hardest_stack }

with test_tabs

test "the largest display fits across a phone, with its pyramid, tools and crate on one screen" {
  tab = open_display(:orangery)
  (width, height) = each((390, 760), (320, 640), (768, 1024), (1024, 640))
  tab.resize(width, height)
  expect not tab.overflows_horizontally(css("html"))
  expect not tab.overflows_horizontally(css(".tools button"))
  crate = tab.bounding_box(css(".crate"))
  expect crate.y + crate.height <= F64(height)
  expect tab.bounding_box(css("#pyramid")).height >= 270.0
}

test "clicking about at random never breaks the page" {
  set_time_limit(2m)

  open_tab("/").run_random_steps(80)
}

test "on a phone, the caption is clear of Exploded view" {
  tab = open_tab("/")
  tab.resize(390, 800)
  expect not tab.bounding_box(css("#caption")).overlaps(tab.bounding_box("Exploded view"))
}

// Every control and every piece of writing, with the crate counted as one since it scrolls.
const parts =
  "button:not(.crate *), .crate, #caption, #buried, .finale h2, .finale p, .advice h3, .advice p"

fn expect_no_overlaps(tab: BrowserTab) {
  boxes = tab.bounding_boxes(css(parts))
  for i, box in boxes { expect boxes[..i].filter(other => other.overlaps(box)) == [] }
}

test "no control or writing lies over another, in a window of any shape" {
  set_time_limit(3m)

  tab = open_tab("/")
  for key in ["r", "down", "h"] { tab.press(key) }
  expect tab.is_visible(css("#buried"))
  for width in [320, 360, 390, 568, 667, 800, 932, 1280] {
    for height in [375, 540, 640, 800] {
      tab.resize(width, height)
      expect_no_overlaps(tab)
    }
  }
}

test "with a phone on its side, Lower in and Start over are on the screen" {
  tab = open_tab("/")
  tab.resize(800, 380)
  for box in ["Lower in", "Start over"].map(button => tab.bounding_box(button)) {
    expect box.y + box.height <= 380.0
  }
}

const on_its_side = [(800, 380), (667, 375), (932, 430), (640, 340)]

fn expect_one_screen(tab: BrowserTab, width: Int, height: Int) {
  for box in tab.bounding_boxes(css("html, #pyramid, .advice, {parts}")) {
    expect 0.0 <= box.x and box.x + box.width <= F64(width)
    expect 0.0 <= box.y and box.y + box.height <= F64(height)
  }

  expect_no_overlaps(tab)
  expect not tab.overflows_horizontally(css("html, button, .advice"))

  // The pyramid has over half of the window, and the crate has room for a whole cluster.
  canvas = tab.bounding_box(css("#pyramid"))
  expect canvas.width * canvas.height > F64(width * height) / 2.0
  expect tab.bounding_box(css(".crate")).height
    > tab.bounding_box(css(".crate li:first-child")).height
}

test "with a phone on its side, the orangery is finished with everything on one screen" {
  set_time_limit(5m)

  (width, height) = on_its_side[each(0, 1)]
  tab = open_display(:orangery)
  tab.resize(width, height)
  while gap_count(tab) > 0 {
    expect becomes_true(2s, () => tab.is_enabled("Hint"))
    for button in ["Hint", "Lower in"] {
      tab.click(button)
      expect_one_screen(tab, width, height)
    }
  }
}

type Wordy = next | dead_end | unknown

fn open_at(moment: Wordy) -> BrowserTab {
  tab = if moment == :unknown { open_hardest_stack() } else { open_display(:window) }
  match moment {
    :next => {
      finish_by_hints(tab)
      expect tab.is_visible("Next: The market stall, 35 oranges")
    }
    :dead_end => {
      // Clusters go in wherever they first fit, until none does.
      for _ in 0..9 {
        for key in ["down", "c"] { tab.press(key) }
      }

      expect tab.has_text(css(".advice"), "crossed in red")
    }
    :unknown => {
      tab.set_frame_rate(1)
      wait(4s)
      expect tab.is_visible("Look longer")
    }
  }

  tab
}

test "with a phone on its side, there's room for Next and for the longest verdicts" {
  set_time_limit(5m)

  tab = open_at(Wordy.all[each(0..3)])
  for (width, height) in on_its_side {
    tab.resize(width, height)
    expect_one_screen(tab, width, height)
  }
}
