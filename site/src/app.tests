import test_tabs { BrowserTab, becomes_true, css, open_tab, wait }
import ./helpers/canvas { canvas }
import ./helpers/shop {
  caption, click_in_crate, finish_by_hints, gap_count, open_dead_end, open_display,
  open_hardest_stack,
}
import ./helpers/window { expect_in_window, on_its_side, upright }

with test_tabs

test "README.md's example finishes the first display" {
  tab = open_tab("/")
  for (name, said) in [
    ("Jaffa", "The Jaffa tight zigzag lies flat in layer 1."),
    ("Navel", "The Navel row leans through layers 1 to 3."),
    ("Clementine", "The Clementine bend leans through layers 1 and 2."),
  ] {
    click_in_crate(tab, name)
    expect caption(tab) == said
    tab.press("down")
  }

  expect tab.is_visible("The counter is finished!")
  expect tab.is_visible("Next: The basket, 14 oranges")
}

test "the largest display fits across a phone, with its pyramid, tools and crate on one screen" {
  tab = open_display(:orangery)
  (width, height) = each((390, 760), (320, 640), (768, 1024), (1024, 640))
  tab.resize(width, height)
  expect not tab.overflows_horizontally(css("html"))
  expect not tab.overflows_horizontally(css(".tools button"))
  crate = tab.bounding_box(css(".crate"))
  expect crate.y + crate.height <= F64(height)
  expect tab.bounding_box(css(canvas)).height >= 270.0
}

test "clicking about at random never breaks the page" {
  set_time_limit(2m)

  open_tab("/").run_random_steps(80)
}

test "on a phone, the caption is clear of Exploded view" {
  tab = open_tab("/")
  tab.resize(390, 800)
  expect not tab.bounding_box(css("#caption")).overlaps(tab.bounding_box("Exploded view"))
}

// Every control and every piece of writing, with the crate and the pins each counted as one since
// they scroll.
const parts = "button:not(.crate *, .pins *), .crate, .pins, #caption, #buried, .finale h2, .finale p, .advice h3, .advice p"

fn expect_no_overlaps(tab: BrowserTab) {
  boxes = tab.bounding_boxes(css(parts))
  for i, box in boxes { expect boxes[..i].filter(other => other.overlaps(box)) == [] }
}

test "no control or writing lies over another, in a window of any shape" {
  set_time_limit(3m)

  tab = open_tab("/")
  for key in ["r", "down", "h"] { tab.press(key) }
  expect tab.is_visible(css("#buried"))
  for width in [320, 360, 390, 568, 667, 800, 932, 1280] {
    for height in [375, 540, 640, 800] {
      tab.resize(width, height)
      expect_no_overlaps(tab)
    }
  }
}

test "with a phone on its side, Lower in and Start over are on the screen" {
  tab = open_tab("/")
  tab.resize(800, 380)
  for box in ["Lower in", "Start over"].map(button => tab.bounding_box(button)) {
    expect box.y + box.height <= 380.0
  }
}

fn expect_one_screen(tab: BrowserTab, width: Int, height: Int) {
  expect_in_window(tab, "{canvas}, .advice, {parts}", width, height)
  expect_no_overlaps(tab)
  expect not tab.overflows_horizontally(css("button, .advice"))

  // On its side, the pyramid has over half of the window. The crate has room for a whole cluster.
  picture = tab.bounding_box(css(canvas))
  if width > height {
    expect picture.width * picture.height > F64(width * height) / 2.0
  } else {
    expect picture.width == F64(width) and picture.height >= 270.0
  }

  expect tab.bounding_box(css(".crate")).height
    > tab.bounding_box(css(".crate li:first-child")).height
}

test "with a phone on its side, the orangery is finished with everything on one screen" {
  set_time_limit(5m)

  (width, height) = on_its_side[each(0, 1)]
  tab = open_display(:orangery)
  tab.resize(width, height)
  while gap_count(tab) > 0 {
    expect becomes_true(2s, () => tab.is_enabled("Hint"))
    for button in ["Hint", "Lower in"] {
      tab.click(button)
      expect_one_screen(tab, width, height)
    }
  }
}

type Wordy = next | dead_end | way_out | unknown

fn open_at_wordiest(moment: Wordy) -> BrowserTab {
  tab = if moment == :unknown { open_hardest_stack() } else { open_display(:window) }
  match moment {
    :next => {
      finish_by_hints(tab)
      expect tab.is_visible("Next: The market stall, 35 oranges")
    }
    :dead_end | :way_out => {
      // Clusters go in wherever they first fit, until none does.
      for _ in 0..9 {
        for key in ["down", "c"] { tab.press(key) }
      }

      expect tab.has_text(css(".advice"), "crossed in red")
      if moment == :way_out {
        tab.click("Way out")
        expect becomes_true(10s, () => tab.is_visible("Lift them"))
      }
    }
    :unknown => {
      tab.set_frame_rate(1)
      wait(4s)
      expect tab.is_visible("Look longer")
    }
  }

  tab
}

test "on a phone, either way up, there's room for Next and for the longest verdicts" {
  set_time_limit(5m)

  tab = open_at_wordiest(Wordy.all[each(0..4)])
  for (width, height) in on_its_side[..] + upright {
    tab.resize(width, height)
    expect_one_screen(tab, width, height)
  }
}

test "on a phone, a finger can ask, pin, unpin and lift, with everything on one screen" {
  set_time_limit(5m)

  (width, height) = each((800, 380), (667, 375), (390, 800), (360, 640))
  tab = open_dead_end(:d, is_touch: true)
  tab.resize(width, height)
  expect_one_screen(tab, width, height)

  // Both of the best answers have the Tarocco, which is far enough along to need scrolling to.
  for button in ["Way out", "Pin Tarocco", "Unpin Tarocco"] {
    tab.tap(button)
    expect tab.is_visible(css(".spinner"))
    expect_one_screen(tab, width, height)
    expect becomes_true(10s, () => tab.is_visible("Lift them"))
    expect_one_screen(tab, width, height)
  }

  tab.tap("Lift them")
  expect tab.is_visible("This can be finished.") and gap_count(tab) == 33
  expect_one_screen(tab, width, height)
}

test "on a phone, there's room for a way out that has run out of time" {
  set_time_limit(3m)

  tab = open_dead_end(:d, is_touch: true)
  tab.set_frame_rate(1)
  tab.tap("Way out")
  wait(12s)
  expect tab.is_visible("Look longer")
  for (width, height) in on_its_side[..2] + upright {
    tab.resize(width, height)
    expect_one_screen(tab, width, height)
  }
}
