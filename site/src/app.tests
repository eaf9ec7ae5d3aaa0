import test_tabs { css, open_tab }
import ./helpers { open_display }

with test_tabs

test "the largest display fits across a phone, with its pyramid, tools and crate on one screen" {
  tab = open_display(:orangery)
  (width, height) = each((390, 760), (320, 640), (768, 1024), (1024, 640))
  tab.resize(width, height)
  expect not tab.overflows_horizontally(css("html"))
  expect not tab.overflows_horizontally(css(".tools button"))
  crate = tab.bounding_box(css(".crate"))
  expect crate.y + crate.height <= F64(height)
  expect tab.bounding_box(css("#pyramid")).height >= 270.0
}

test "clicking about at random never breaks the page" {
  set_time_limit(2m)

  open_tab("/").run_random_steps(80)
}

test "on a phone, the caption is clear of Exploded view" {
  tab = open_tab("/")
  tab.resize(390, 800)
  expect not tab.bounding_box(css("#caption")).overlaps(tab.bounding_box("Exploded view"))
}
