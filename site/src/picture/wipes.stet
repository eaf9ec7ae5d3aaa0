// A browser that resets its graphics gives each canvas back blank, in its own time. A stamp may
// come back after a picture that uses it, so every picture is painted again each time that this
// changes.
import browser

pub var count = 0

pub fn note() { @count += 1 }

// This hears of every canvas that's in the page.
task listen { document.on_contextrestored(_ => note(), capture: true) }
