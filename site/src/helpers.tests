// Steps and readings that the page's tests share.
import test_tabs { BrowserTab, css }

pub const navel = "Navel row of 3"
pub const clementine = "Clementine bend of 3"
pub const jaffa = "Jaffa tight zigzag of 4"

pub fn caption(tab: BrowserTab) -> Text { tab.texts(css("#caption")).join("") }

// The canvas's name ends as in "with 7 gaps".
pub fn gap_count(tab: BrowserTab) -> Int {
  words = tab.name_of(css("#pyramid")).words().list()
  words[words.size - 2].to_int() else panic("the canvas's name has another form")
}
