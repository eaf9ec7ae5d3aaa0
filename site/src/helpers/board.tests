// For the page's tests: reading the grocer's board, and asking him for a way out.
import test_tabs { BrowserTab, becomes_true, css, wait }
import ../rules/dead_ends { DeadEnd }
import ./shop { open_dead_end }

pub const thinking = "I’m thinking which to lift…"

// These two read the part of the board that a screen reader is told of.
pub fn verdict(tab: BrowserTab) -> Text { tab.texts(css(".advice [role=status] h3")).join("") }
pub fn reply(tab: BrowserTab) -> Text { tab.texts(css(".advice [role=status] p")).join("") }

pub fn await_reply(tab: BrowserTab) -> Text {
  expect becomes_true(10s, () => reply(tab) != thinking)
  reply(tab)
}

pub fn ask(tab: BrowserTab) -> Text {
  tab.click("Way out")
  await_reply(tab)
}

pub fn reply_to(tab: BrowserTab, button: Str) -> Text {
  tab.click(button)
  await_reply(tab)
}

pub fn pin_buttons(tab: BrowserTab) -> List<Text> { tab.texts(css(".pins button")) }

pub fn is_put_away(tab: BrowserTab) -> Bool {
  tab.count(css(".advice [aria-pressed=true], .advice .spinner, .pins button, .mark")) == 0
    and not reply(tab).starts_with("Lift ")
    and not tab.is_visible("Lift them")
}

pub fn without_thinking(tab: BrowserTab, steps: fn()) {
  always(() => tab.count(css(".spinner")) == 0, () => steps())
}

// The clusters that are marked in the crate.
pub fn to_lift(tab: BrowserTab) -> List<Text> {
  tab.texts(css(".crate [aria-description='To lift']"))
}

// Asks, and waits until the arrows have been painted.
pub fn open_with_arrows(dead_end: DeadEnd) -> BrowserTab {
  tab = open_dead_end(dead_end)
  tab.resize(1280, 800)
  _ = ask(tab)
  wait(50ms)
  tab
}
