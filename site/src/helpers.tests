// Steps and readings that the page's tests share.
import json
import test_tabs { BrowserTab, becomes_true, css, open_blank_tab, wait }
import ./picture/lens { Camera, Dot, Lens }
import ./rules/display { Display }
import ./rules/lattice { Point }
import ./rules/progress { Progress }
import ./rules/pyramid { Pyramid }
import ./rules/search { Search }
import ./rules/stack { Placement }

pub const navel = "Navel row of 3"
pub const clementine = "Clementine bend of 3"
pub const jaffa = "Jaffa tight zigzag of 4"

pub fn caption(tab: BrowserTab) -> Text { tab.texts(css("#caption")).join("") }

// The canvas's name ends as in "with 7 gaps".
pub fn gap_count(tab: BrowserTab) -> Int {
  words = tab.name_of(css("#pyramid")).words().list()
  words[words.size - 2].to_int() else panic("the canvas's name has another form")
}

// Where a position of the counter's pyramid is on the canvas, before the camera has been turned.
pub fn dot_of(tab: BrowserTab, point: Point, spread: F64 = 0.0) -> Dot {
  box = tab.bounding_box(css("#pyramid"))
  Lens(Pyramid(:triangular, 3), Camera { spread }, box.width, box.height).see(point)
}

pub fn point_at(tab: BrowserTab, point: Point) {
  dot = dot_of(tab, point)
  tab.point_at(css("#pyramid"), dot.x, dot.y)
}

pub fn click_at(tab: BrowserTab, point: Point) {
  point_at(tab, point)
  tab.pointer_down()
  tab.pointer_up()
}

pub fn tap_at(tab: BrowserTab, point: Point) {
  dot = dot_of(tab, point)
  tab.finger_down(css("#pyramid"), dot.x, dot.y)
  tab.finger_up()
}

// Clicks or taps this far from the top left corner of an element.
pub fn press_at(tab: BrowserTab, dot: Dot, is_finger: Bool = false, on: Str = "#pyramid") {
  if is_finger {
    tab.finger_down(css(on), dot.x, dot.y)
    tab.finger_up()
  } else {
    tab.point_at(css(on), dot.x, dot.y)
    tab.pointer_down()
    tab.pointer_up()
  }
}

// Clicks or taps whatever is at this point of the window.
pub fn press_in_window(tab: BrowserTab, dot: Dot, is_finger: Bool = false) {
  on_top = if tab.count(css("dialog")) > 0 { "dialog" } else { "html" }
  press_at(tab, dot - corner_of(tab, css(on_top)), is_finger: is_finger, on: on_top)
}

// The pointer shifts by a pixel between the two halves.
pub fn double_press(tab: BrowserTab, in_window: Dot, is_finger: Bool = false) {
  press_in_window(tab, in_window, is_finger: is_finger)
  wait(120ms)
  press_in_window(tab, in_window + Dot { x: 1.0, y: 0.0 }, is_finger: is_finger)
}

// These three give a point of the window.
pub fn on_canvas(tab: BrowserTab, dot: Dot) -> Dot { corner_of(tab, css("#pyramid")) + dot }

pub fn middle_of(tab: BrowserTab, target: Str) -> Dot {
  box = tab.bounding_box(target)
  Dot { x: box.x + box.width / 2.0, y: box.y + box.height / 2.0 }
}

fn corner_of(tab: BrowserTab, target: Str) -> Dot {
  box = tab.bounding_box(target)
  Dot { x: box.x, y: box.y }
}

pub fn click_in_crate(tab: BrowserTab, name: Str) { tab.click(css(".crate button", text: name)) }

pub fn in_hand(tab: BrowserTab) -> List<Text> { tab.texts(css(".crate [aria-pressed=true]")) }

// How this display is drawn, before the camera has been turned.
pub fn first_lens(tab: BrowserTab, shown: Display) -> Lens {
  box = tab.bounding_box(css("#pyramid"))
  Lens(shown.empty_stack().pyramid, Camera {}, box.width, box.height)
}

// Whether a solid Navel orange is painted there, once everything has come to rest.
pub fn shows_navel(tab: BrowserTab, point: Point, spread: F64 = 0.0) -> Bool {
  wait(1500ms)
  is_navel_at(tab, point, spread: spread)
}

pub fn is_navel_at(tab: BrowserTab, point: Point, spread: F64 = 0.0) -> Bool {
  dot = dot_of(tab, point, spread: spread)
  color = tab.color_at(css("#pyramid"), dot.x, dot.y)
  color.a == 255 and color.r > 225 and 115 < color.g < 175 and color.b < 75
}

pub fn finish_by_hints(tab: BrowserTab) {
  while gap_count(tab) > 0 {
    expect becomes_true(2s, () => tab.is_enabled("Hint"))
    tab.click("Hint")
    tab.click("Lower in")
  }
}

// Opens the page for someone who has come as far as this display, and placed these clusters in it.
pub fn open_display(
  shown: Display,
  placements: [Placement] = [],
  is_touch: Bool = false,
) -> BrowserTab {
  var saved = Progress { showing: shown, earned: shown }
  saved.stacks[shown.name] = placements
  tab = open_blank_tab()
  if is_touch { tab.add_touch_screen() }
  tab.store(:local, "progress", json.encode(saved))
  tab.visit("/")
  tab
}

// The search takes 137 frames to find how this stack can be finished.
pub fn open_hardest_stack() -> BrowserTab {
  pleat: List<Point> = [Point(-3, -3, -2), Point(-2, -4, -2), Point(-3, -4, -3), Point(-2, -5, -3)]
  hook: List<Point> = [Point(-2, -3, -1), Point(-2, -2, -2), Point(-2, -1, -3), Point(-1, -2, -3)]
  open_display(:orangery, placements: [
    Placement { cluster: 10, oranges: pleat },
    Placement { cluster: 7, oranges: hook },
  ])
}

// Where the crate's first few clusters go, in one way to finish the display.
pub fn part_of_solution(shown: Display, count: Int) -> List<Placement> {
  var looking = Search(shown.empty_stack())
  looking.advance(10_000_000)
  :can_finish(found) = looking.verdict(true) else panic("every display can be finished")
  List.filled_by(
    count,
    cluster => found.hint(looking.start, cluster) else panic("it's in the crate"),
  )
}

// Where the page has saved that a cluster is.
pub fn saved_oranges(tab: BrowserTab, cluster: Int) -> List<Point>? {
  saved = try json.try_decode<Progress>(try tab.stored(:local, "progress"))
  saved.stack_of(saved.showing).placed.get(cluster)
}
