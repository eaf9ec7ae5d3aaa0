import test_tabs { css, open_tab, role }

with test_tabs

test "the help explains the way out, and lists its key" {
  tab = open_tab("/")
  tab.press("?")
  for words in ["Way out is offered", "Lift them", "Pin one", "Click or tap an arrow"] {
    expect tab.has_text(role(:dialog), words)
  }

  expect tab.has_text(css(".keys"), "Way out")
}

test "the help lists the keys in a window that's half a screen wide" {
  tab = open_tab("/")
  tab.resize(640, 800)
  tab.press("?")
  expect tab.has_text(role(:dialog), "Pick the next cluster")
}

test "the help says the same at every width, and none of it is cut off" {
  set_time_limit(2m)

  tab = open_tab("/")
  tab.press("?")
  in_full = tab.texts(role(:dialog))
  for width in [320, 390, 500, 640, 760, 800, 930, 1100, 1920] {
    tab.resize(width, 800)
    expect tab.texts(role(:dialog)) == in_full
    expect not tab.overflows_horizontally(css(".help, .keys, .keys > *"))
  }
}
