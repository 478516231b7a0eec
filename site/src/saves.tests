// What the browser keeps, for the tests that write it or read it back.
import test_tabs { BrowserTab, open_blank_tab }

// These are spelled out here, and not taken from game.stet, so that a changed key fails the tests.
pub const progress_key = "only-these-pips"
pub const draft_key = "only-these-pips-draft"

// One challenge's part of a save, as the first version of the page wrote it. The words can be any,
// so that a test can spoil them.
pub fn attempt(hints: Str, medal: Str, cards: Str = "[]") -> Text {
  `{"cards":` + cards + `,"hints":"` + hints + `","medal":"` + medal + `"}`
}

// A whole save, from each challenge's id and its attempt.
pub fn save_of(attempts: [(Text, Text)], last_played: Str) -> Text {
  members = attempts.map(((id, written)) => `"` + id + `":` + written).join(",")
  `{"attempts":{` + members + `},"last_played":"` + last_played + `"}`
}

// Opens the page in a browser that has this text for its progress.
pub fn open_with_save(save: Str, address: Str) -> BrowserTab {
  tab = open_blank_tab()
  tab.store(:local, progress_key, save)
  tab.visit(address)
  tab
}
