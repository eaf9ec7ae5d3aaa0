// For the page's tests: the shapes of phones' windows, and whether things fit in one.
import test_tabs { BrowserTab, css }

pub const on_its_side = [(800, 380), (667, 375), (932, 430), (640, 340)]
pub const upright = [(360, 640), (375, 667), (390, 753), (390, 800)]

// The page doesn't scroll, and all that this selector matches is inside the window.
pub fn expect_in_window(tab: BrowserTab, selector: Str, width: Int, height: Int) {
  for box in tab.bounding_boxes(css("html, {selector}")) {
    expect 0.0 <= box.x and box.x + box.width <= F64(width)
    expect 0.0 <= box.y and box.y + box.height <= F64(height)
  }

  expect not tab.overflows_horizontally(css("html"))
}
