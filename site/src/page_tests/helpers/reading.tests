// Helpers for page tests, which read the words and figures that the page shows.
import test_tabs { BrowserTab, css }

pub fn scoreboard(tab: BrowserTab) -> List<Text> { tab.texts(css(".scoreboard p")) }

pub fn points(tab: BrowserTab) -> Int { figure_before(tab, ".score", "scored") }

// The scoreboard's lines for a trial's breath and flicks.
pub fn supplies(tab: BrowserTab) -> List<Text> { tab.texts(css(".scoreboard .left")) }

pub fn advice(tab: BrowserTab) -> Text { tab.texts(css(".advice")).join("") }

pub fn is_asking(tab: BrowserTab) -> Bool { tab.is_visible("Keep playing") }

pub fn result(tab: BrowserTab) -> List<Text> { tab.texts(css("#result p")) }

pub fn stars(tab: BrowserTab) -> Text? { tab.attribute(css("#result .stars"), "aria-label") }

// The buttons that can be pressed in the list of trials.
pub fn open_trials(tab: BrowserTab) -> List<Text> { tab.texts(css(".trials button:enabled")) }

// ## The count of air

pub const full_count = "100 = 100 breath + 0 loose + 0 in rings + 0 surfaced"

// Only the open pool shows `blown`, and only a trial shows `breath`.
pub table Figure | label: Str {
  blown          | "blown"
  breath         | "breath"
  loose          | "loose"
  held           | "in rings"
  surfaced       | "surfaced"
}

pub fn count_of_air(tab: BrowserTab) -> Text { tab.texts(css(".ledger")).join("") }

pub fn air(tab: BrowserTab, figure: Figure) -> Int { figure_before(tab, ".ledger", figure.label) }

// The whole number that comes just before this label, in an element's text.
fn figure_before(tab: BrowserTab, selector: Str, label: Str) -> Int {
  text = tab.texts(css(selector)).join("")
  (before, some(_)) = text.cut_text(" {label}") else panic("“{text}” has no “{label}”")
  before.split(' ').list().last()?.to_int() else panic("“{text}” has no figure for “{label}”")
}

pub fn expect_fresh_first_trial(tab: BrowserTab) {
  expect scoreboard(tab) == ["0 scored", "Trial 1: goal 40", "100 breath", "3 flicks left"]
  expect count_of_air(tab) == full_count
}
