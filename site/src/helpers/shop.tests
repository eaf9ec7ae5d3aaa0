// For the page's tests: opening the shop, and reading its caption, its crate and its save.
import json
import test_tabs { BrowserTab, becomes_true, css, open_blank_tab, open_tab, wait }
import ../picture/variety { Variety, placement_of }
import ../rules/dead_ends { DeadEnd }
import ../rules/display { Display }
import ../rules/lattice { Point }
import ../rules/progress { Progress }
import ../rules/search { Search }
import ../rules/stack { Placement }

pub const navel = "Navel row of 3"
pub const clementine = "Clementine bend of 3"
pub const jaffa = "Jaffa tight zigzag of 4"

pub fn caption(tab: BrowserTab) -> Text { tab.texts(css("#caption")).join("") }

// The canvas's name ends as in "with 7 gaps".
pub fn gap_count(tab: BrowserTab) -> Int {
  words = tab.name_of(css("#pyramid")).words().list()
  words[words.size - 2].to_int() else panic("the canvas's name has another form")
}

pub fn click_in_crate(tab: BrowserTab, name: Str) { tab.click(css(".crate button", text: name)) }

pub fn in_hand(tab: BrowserTab) -> List<Text> { tab.texts(css(".crate [aria-pressed=true]")) }

pub fn finish_by_hints(tab: BrowserTab) {
  while gap_count(tab) > 0 {
    expect becomes_true(2s, () => tab.is_enabled("Hint"))
    tab.click("Hint")
    tab.click("Lower in")
  }
}

// Opens the page for a new player, and waits until the counter has been painted.
pub fn open_shop() -> BrowserTab {
  tab = open_tab("/")
  wait(100ms)
  tab
}

// Opens the page for someone who has come as far as this display, and placed these clusters in it.
pub fn open_display(
  shown: Display,
  placements: [Placement] = [],
  is_touch: Bool = false,
) -> BrowserTab {
  var saved = Progress { showing: shown, earned: shown }
  saved.stacks[shown.name] = placements
  tab = open_blank_tab()
  if is_touch { tab.add_touch_screen() }
  tab.store(:local, "progress", json.encode(saved))
  tab.visit("/")
  tab
}

pub fn open_dead_end(dead_end: DeadEnd, is_touch: Bool = false) -> BrowserTab {
  open_display(dead_end.shown, placements: dead_end.placements(), is_touch: is_touch)
}

// Turns the animations off, and waits until the canvas has been painted.
pub fn hold_still(tab: BrowserTab) {
  tab.set_reduced_motion(true)
  wait(50ms)
}

// The search takes 137 frames to find how this stack can be finished.
pub fn open_hardest_stack() -> BrowserTab {
  pleat: List<Point> = [Point(-3, -3, -2), Point(-2, -4, -2), Point(-3, -4, -3), Point(-2, -5, -3)]
  hook: List<Point> = [Point(-2, -3, -1), Point(-2, -2, -2), Point(-2, -1, -3), Point(-1, -2, -3)]
  open_display(:orangery, placements: [
    placement_of(:oroblanco, pleat),
    placement_of(:bergamot, hook),
  ])
}

// Where the crate's first few clusters go, in one way to finish the display.
pub fn part_of_solution(shown: Display, count: Int) -> List<Placement> {
  var looking = Search(shown.empty_stack())
  looking.advance(10_000_000)
  :can_finish(found) = looking.verdict(true) else panic("every display can be finished")
  List.filled_by(
    count,
    cluster => found.hint(looking.start, cluster) else panic("it's in the crate"),
  )
}

// Where the page has saved that a cluster is.
pub fn saved_oranges(tab: BrowserTab, cluster: Variety) -> List<Point>? {
  saved = try json.try_decode<Progress>(try tab.stored(:local, "progress"))
  saved.stack_of(saved.showing).placed.get(Int(cluster))
}

// Whether the save has the dead end's clusters where they were, apart from these.
pub fn has_all_but(tab: BrowserTab, dead_end: DeadEnd, lifted: [Variety]) -> Bool {
  dead_end.placements().all(move => {
    cluster = variety.of(move.cluster)
    saved_oranges(tab, cluster) == if lifted.has(cluster) { none } else { move.oranges }
  })
}
