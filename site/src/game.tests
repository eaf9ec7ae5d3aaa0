import test_tabs { role }
import ./helpers { gap_count, open_display, part_of_solution }

with test_tabs

test "one press of Start over and a reload don't lose six clusters" {
  set_time_limit(2m)

  tab = open_display(:orangery, placements: part_of_solution(:orangery, 6))
  tab.click("Start over")
  tab.reload()
  expect gap_count(tab) == 26
}

test "on every display, Start over clears up to three clusters at once, and asks about more" {
  set_time_limit(5m)

  shown = Display.all[each(0..7)]
  in_all = shown.empty_stack().crate.size
  for count in Set.of([3, min(4, in_all), in_all]) {
    tab = open_display(shown, placements: part_of_solution(shown, count))
    before = (gap_count(tab), tab.stored(:local, "progress"))
    tab.click("Start over")
    if count <= 3 {
      expect tab.count(role(:dialog)) == 0 and gap_count(tab) == shown.size()
    } else {
      expect (gap_count(tab), tab.stored(:local, "progress")) == before
      expect tab.has_text(role(:dialog), "All {count} clusters")
    }

    tab.close()
  }
}
