import ../testing/samples { answer_of, goal_of, unmet }
import ../testing/saves { attempt, save_of, two_solved }
import ./medal { better }

test "a save from before hints could be put away shows all that were taken" {
  hints = each(Hints.unused, Hints.counts, Hints.picture)
  cards = each("[]", `"damaged"`)
  save = save_of([("1", attempt(hints.name, "helped", cards))])
  expect read_save(save)?.hinting(:numbered(1)).showing == hints
}

table Part    | path: Str {
  last_played | "last_played"
  attempt     | "attempts 2"
  medal       | "attempts 2 medal"
  hints       | "attempts 2 hints"
  showing     | "attempts 2 showing"
  starts      | "attempts 2 fresh_starts"
  cards       | "attempts 2 cards"
  card        | "attempts 2 cards 3"
  angle       | "attempts 2 cards 3 degrees"
  covers      | "attempts 2 cards 3 under"
}

test "whatever becomes of one part of a save, the rest is still read" (
  part: Part,
  replacement: json.Sample?,
) {
  var before = Progress()
  before.record(:numbered(1), answer_of(1), goal_of(1), Hinting(:unused))
  before.record(:numbered(2), answer_of(2), goal_of(2), Hinting(:counts).put_away())
  before.record(:dealt(:sharp, 5), answer_of(7), unmet, Hinting(:picture))

  var tree = json.parse(json.encode(before)).tree()
  path = part.path.words().list()
  match replacement {
    some(value) => expect tree.put_at(path, value.tree())
    none => expect tree.remove_at(path) is not none
  }

  after = read_save(tree.json()) else panic("the whole save was refused")
  expect ["1", "sharp-5"].all(id => after.attempts.get(id) == before.attempts.get(id))
  expect part == :last_played or after.last_played == "sharp-5"

  // Nothing tells a record that has gone whole from none, or another word for hints from the truth.
  is_forged = match replacement {
    some(value) => json.try_decode<Hints>(value.tree().json()) is not none
    none => part == :attempt
  }

  if not is_forged {
    var solved = copy after
    solved.record(:numbered(2), answer_of(2), goal_of(2), after.hinting(:numbered(2)))
    expect solved.medal(:numbered(2)) == better(after.medal(:numbered(2)), :helped)
    expect after.hinting(:numbered(2)).showing == :unused
  }

  if part == :attempt { return }
  expect part == :medal or after.medal(:numbered(2)) == :helped
  expect part == :hints or after.hinting(:numbered(2)).taken == :counts
  expect part == :showing or after.hinting(:numbered(2)).showing == :unused
  expect part.path.contains("cards") or after.layout(:numbered(2), answer_of(2)) == answer_of(2)
}

test "damage to what's showing doesn't bring back the hints that were put away" {
  save = save_of([("1", attempt("picture", "helped", showing: "unu"))])
  expect read_save(save)?.hinting(:numbered(1)) == Hinting(:picture, showing: :unused)
}

test "whichever character is spoiled, no hint shows, and no star or tick goes without a word" {
  at = each(0..two_solved.size)

  // A save that's refused whole has a notice of its own.
  var found = read_save("{two_solved[..at]}z{two_solved[at + 1..]}") else return
  medals = (found.medal(:numbered(1)), found.medal(:numbered(2)))
  expect found.has_loss_to_report or medals == (:unaided, :helped)

  found.note_loss_reported()
  again = read_save(json.encode(found)) else panic("the mended save was refused")
  expect again == found and not again.has_loss_to_report
  expect [1, 2].all(number => again.hinting(:numbered(number)).showing == :unused)
}
