// What the browser keeps, for the tests that write it or read it back.
import ../rules/code
import ../rules/layout { Layout }

// These are spelled out here, and not taken from game.stet, so that a changed key fails the tests.
pub const progress_key = "only-these-pips"
pub const draft_key = "only-these-pips-draft"

pub fn saved_draft(layout: Layout) -> Text { `"` + code.write(layout) + `"` }

// One challenge's part of a save. Without `showing`, it's as the first version of the page wrote
// it. The words can be any, so that a test can spoil them.
pub fn attempt(
  hints: Str,
  medal: Str,
  cards: Str = "[]",
  showing: Str? = none,
  fresh_starts: Int? = none,
) -> Text {
  var written = `{"cards":` + cards + `,"hints":"` + hints + `","medal":"` + medal + `"`
  if showing is some(word) { written.add(`,"showing":"` + word + `"`) }
  if fresh_starts is some(count) { written.add(`,"fresh_starts":` + "{count}") }
  written + "}"
}

// A whole save, from each challenge's id and its attempt.
pub fn save_of(attempts: [(Text, Text)], last_played: Str? = none) -> Text {
  members = attempts.map(((id, written)) => `"` + id + `":` + written).join(",")
  ending = last_played.map(id => `,"last_played":"` + id + `"`) else ""
  `{"attempts":{` + members + "}" + ending + "}"
}

// Challenge 1 has its star, and 2 a tick. The hints of both were taken, and have been put away.
pub const two_solved = save_of(
  [
    ("1", attempt("counts", "unaided", showing: "unused", fresh_starts: 1)),
    ("2", attempt("picture", "helped", showing: "unused", fresh_starts: 2)),
  ],
  last_played: "2",
)
