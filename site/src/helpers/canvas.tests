// For the page's tests: where things are drawn, how to press them, and what color they are.
import test_tabs { BrowserTab, TestColor, css, wait }
import ../picture/lens { Camera, Dot, Lens }
import ../rules/lattice { Point }
import ../rules/pyramid { Base, Pyramid }

pub const canvas = "#pyramid"
pub const exploded = Camera { spread: 1.0 }

// The top of any pyramid, and the front corners of the counter's.
pub const top = Point(0, 0, 0)
pub const front_left = Point(-2, -2, 0)
pub const front_right = Point(0, -2, -2)

pub const cross_red = TestColor { r: 255, g: 95, b: 82, a: 255 }
pub const buried_blue = TestColor { r: 127, g: 212, b: 255, a: 255 }
const arrow_white = TestColor { r: 255, g: 255, b: 255, a: 255 }

// How the pyramid on the screen is drawn. The page opens with the default camera.
pub fn lens_of(tab: BrowserTab, camera: Camera = Camera {}) -> Lens {
  ["A", base, "pyramid", "of", layers, ..] =
    tab.name_of(css(canvas)).words().list() else panic("the canvas's name has another form")
  stand = Pyramid(
    Base.from_name(base) else panic("that's not a base"),
    layers.to_int() else panic("that's not a number"),
  )

  box = tab.bounding_box(css(canvas))
  Lens(stand, camera, box.width, box.height)
}

// Where a position is on the canvas.
pub fn dot_of(tab: BrowserTab, point: Point, camera: Camera = Camera {}) -> Dot {
  lens_of(tab, camera: camera).see(point)
}

pub fn point_at(tab: BrowserTab, dot: Dot) { tab.point_at(css(canvas), dot.x, dot.y) }
pub fn put_finger_on(tab: BrowserTab, dot: Dot) { tab.finger_down(css(canvas), dot.x, dot.y) }

// Clicks or taps this far from the top left corner of an element.
pub fn press_at(tab: BrowserTab, dot: Dot, is_finger: Bool = false, on: Str = canvas) {
  if is_finger {
    tab.finger_down(css(on), dot.x, dot.y)
    tab.finger_up()
  } else {
    tab.point_at(css(on), dot.x, dot.y)
    tab.pointer_down()
    tab.pointer_up()
  }
}

// Clicks or taps whatever is at this point of the window.
pub fn press_in_window(tab: BrowserTab, dot: Dot, is_finger: Bool = false) {
  on_top = if tab.count(css("dialog")) > 0 { "dialog" } else { "html" }
  press_at(tab, dot - corner_of(tab, css(on_top)), is_finger: is_finger, on: on_top)
}

// The pointer shifts by a pixel between the two halves.
pub fn double_press(tab: BrowserTab, in_window: Dot, is_finger: Bool = false) {
  press_in_window(tab, in_window, is_finger: is_finger)
  wait(120ms)
  press_in_window(tab, in_window + Dot { x: 1.0, y: 0.0 }, is_finger: is_finger)
}

// These three give a point of the window.
pub fn on_canvas(tab: BrowserTab, dot: Dot) -> Dot { corner_of(tab, css(canvas)) + dot }

pub fn middle_of(tab: BrowserTab, target: Str) -> Dot {
  box = tab.bounding_box(target)
  Dot { x: box.x + box.width / 2.0, y: box.y + box.height / 2.0 }
}

fn corner_of(tab: BrowserTab, target: Str) -> Dot {
  box = tab.bounding_box(target)
  Dot { x: box.x, y: box.y }
}

pub fn color_at(tab: BrowserTab, dot: Dot) -> TestColor { tab.color_at(css(canvas), dot.x, dot.y) }

// The positions that have this color at their middles.
pub fn painted_in(tab: BrowserTab, color: TestColor, camera: Camera = Camera {}) -> List<Point> {
  seen = lens_of(tab, camera: camera)
  seen.stand.positions.filter(point => color_at(tab, seen.see(point)) == color)
}

// The positions that have an arrow painted on them, once everything has come to rest.
pub fn arrows(tab: BrowserTab, camera: Camera = Camera {}) -> List<Point> {
  wait(1500ms)
  painted_in(tab, arrow_white, camera: camera).sorted()
}

// Whether a solid Navel orange is painted there, once everything has come to rest.
pub fn shows_navel(tab: BrowserTab, point: Point, camera: Camera = Camera {}) -> Bool {
  wait(1500ms)
  is_navel(color_at(tab, dot_of(tab, point, camera: camera)))
}

pub fn is_navel(color: TestColor) -> Bool {
  color.a == 255 and color.r > 225 and 115 < color.g < 175 and color.b < 75
}
