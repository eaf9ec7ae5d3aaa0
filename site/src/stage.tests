import test_tabs { css, open_tab, wait }

with test_tabs

const canvas = "#pyramid"

test "the page opens on the smallest pyramid" {
  tab = open_tab("/")
  expect tab.name_of(css(canvas)) == "A triangular pyramid of 3 layers, with 10 gaps"
}
