import test_tabs
import ./helpers { gap_count, open_display, part_of_solution }

with test_tabs

test "one press of Start over and a reload don't lose six clusters" {
  set_time_limit(2m)

  tab = open_display(:orangery, placements: part_of_solution(:orangery, 6))
  tab.click("Start over")
  tab.reload()
  expect gap_count(tab) == 26
}
