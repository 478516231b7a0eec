// What the browser keeps, for the tests that write it or read it back.

// These are spelled out here, and not taken from game.stet, so that a changed key fails the tests.
pub const progress_key = "only-these-pips"
pub const draft_key = "only-these-pips-draft"

// One challenge's part of a save, as the first version of the page wrote it. The words can be any,
// so that a test can spoil them.
pub fn attempt(hints: Str, medal: Str, cards: Str = "[]") -> Text {
  `{"cards":` + cards + `,"hints":"` + hints + `","medal":"` + medal + `"}`
}

// A whole save, from each challenge's id and its attempt.
pub fn save_of(attempts: [(Text, Text)], last_played: Str) -> Text {
  members = attempts.map(((id, written)) => `"` + id + `":` + written).join(",")
  `{"attempts":{` + members + `},"last_played":"` + last_played + `"}`
}

// Challenge 1 has its star, and 2 a tick. The hints of both were taken, and have been put away.
pub const two_solved = `{"attempts":{`
  + `"1":{"cards":[],"hints":"counts","medal":"unaided","showing":"unused","fresh_starts":1},`
  + `"2":{"cards":[],"hints":"picture","medal":"helped","showing":"unused","fresh_starts":2}`
  + `},"last_played":"2"}`
