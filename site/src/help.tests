import test_tabs { css, open_tab, role }
import ./helpers/shop { gap_count }

with test_tabs

test "the help explains the way out, and lists its key" {
  tab = open_tab("/")
  tab.press("?")
  for words in ["Way out is offered", "Lift them", "Pin one", "Click or tap an arrow"] {
    expect tab.has_text(role(:dialog), words)
  }

  expect tab.has_text(css(".keys"), "Way out")
}

test "the help lists the keys in a window that's half a screen wide" {
  tab = open_tab("/")
  tab.resize(640, 800)
  tab.press("?")
  expect tab.has_text(role(:dialog), "Pick the next cluster")
}

test "the help says the same at every width, and none of it is cut off" {
  set_time_limit(2m)

  tab = open_tab("/")
  tab.press("?")
  in_full = tab.texts(role(:dialog))
  for width in [320, 390, 500, 640, 760, 800, 930, 1100, 1920] {
    tab.resize(width, 800)
    expect tab.texts(role(:dialog)) == in_full
    expect not tab.overflows_horizontally(css(".help, .keys, .keys > *"))
  }
}

const tips = "Fit every cluster in. Some will have to lean!"

test "the first tips give way to the exploded view, and go for good once the counter is finished" {
  tab = open_tab("/")
  for is_shown in [true, false, true] {
    expect tab.is_visible(tips) == is_shown
    tab.click("Exploded view")
  }

  // The view closes by itself with the last move.
  for is_open in [true, true, false] {
    for button in ["Hint", "Lower in"] { tab.click(button) }
    expect tab.attribute("Exploded view", "aria-pressed") == "{is_open}"
  }

  tab.click("Start over")
  expect gap_count(tab) == 10 and not tab.is_visible(tips)
}
