// The sentences that the page makes from its numbers.
import ./play/hints { Hints }
import ./play/medal { Medal }
import ./play/moves { ForcedPass }
import ./play/puzzle { Puzzle }
import ./rules/cards { Card, Suit }
import ./rules/dealer { Style }
import ./rules/fairness { Reason }
import ./rules/judge { Counts, Survey }
import ./rules/layout { Layout }
import ./rules/steps { Steps, steps_for }

pub table chapter_title(style: Style) -> Str {
  :gentle  => "First hands"
  :sharp   => "Sharp angles"
  :crowded => "Full table"
  :woven   => "Woven"
}

pub table chapter_summary(style: Style) -> Str {
  :gentle  => "Five low cards"
  :sharp   => "More pips, and awkward numbers"
  :crowded => "Six cards, and you may tuck"
  :woven   => "No plain stack will do"
}

pub fn tip(puzzle: Puzzle) -> Text {
  match (puzzle, puzzle.style()) {
    (:numbered(1), _) =>
      "Every card has to stay on the mat. To be rid of one, hide it under another."
    (:numbered(2), _) => "Select a card and drag one of its round knobs to spin it."
    (_, some(:gentle)) => "The top card always shows all of its pips, so choose that one first."
    (_, some(:sharp)) =>
      "A slanting edge or a corner can take one pip from a row, and leave the next."
    (_, some(:crowded)) =>
      "You may now tuck a card between two others, without disturbing the rest."
    (_, some(:woven)) =>
      "Whichever card is on top shows too much, so none can be. Set four round a hole,"
        + " each over the next, and tuck in the last like the flap of a box."
    (_, none) => "A player made this one. It has an answer, and any layout that solves it wins."
  }
}

// How to stack an answer.
pub fn stacking(answer: Layout) -> Text {
  names = answer.cards.map(card => card.short_name())
  Steps { order, slips } = steps_for(answer)
  var words = "From the bottom up: {order.map(card => names[card]).join(", ")}."
  for pair in slips {
    proviso = if pair.contact == :slight { ", if they touch" } else { "" }
    words.add(" Then slip the {names[pair.lower]} under the {names[pair.upper]}{proviso}.")
  }

  words
}

// The request, in pieces that mustn't be broken across lines. It starts from the first suit that's
// wanted, since "exactly no hearts" reads badly.
pub fn request(counts: Counts) -> List<Text> {
  first = Suit.all.find_where(suit => counts.get(suit) > 0)
  amounts = List.filled_by(4, at => {
    suit = Suit.all[((first else 0) + at) % 4]
    count = counts.get(suit)
    if count == 0 { "no {suit.name}" } else { count.with_noun(suit.singular, suit.name) }
  })

  opening = if first is none { "Show" } else { "Show exactly" }
  [opening, "{amounts[0]},", "{amounts[1]},", amounts[2], "and", "{amounts[3]}."]
}

pub fn listed(items: [Text]) -> Text {
  [.., _, last] = items else return items.join("")
  "{items[..items.size - 1].join(", ")} and {last}"
}

pub fn advice(wanted: Int, visible: Int, has_partial: Bool) -> Text {
  claim if has_partial or visible != wanted { result != "right" }

  if visible > wanted { return "hide {visible - wanted}" }
  if visible < wanted { return "show {wanted - visible}" }
  if has_partial { "not whole" } else { "right" }
}

// A damaged save can lose a star without any hint.
pub fn star(medal: Medal, hints_taken: Hints) -> Str {
  if medal == :unaided { return "This challenge has its star." }
  if hints_taken == :unused {
    "This challenge has no star."
  } else {
    "No star, since you took a hint."
  }
}

// What keeps a layout from counting, if anything does.
pub fn faults(survey: Survey) -> Text? {
  var parts = List<Text>()
  if survey.off_mat_count() > 0 { parts.push(reason(:off_mat, survey.off_mat_count())) }
  if survey.partial_count() > 0 { parts.push(reason(:partial, survey.partial_count())) }
  if parts.is_empty() { none } else { "{listed(parts)}." }
}

pub fn reason(kind: Reason, count: Int) -> Text {
  (cards, pips) = (count.with_noun("card is", "cards are"), count.with_noun("pip is", "pips are"))
  match kind {
    :off_mat => "{cards} off the mat"
    :near_rim => "{cards} too near the rim"
    :partial => "{pips} partly covered"
    :near_edge => "{pips} too near an edge"
    :tight_hole => "A weave's hole is too small"
    :solved_by_fan => "The starting fan would already solve it"
  }
}

pub fn forced_pass(pass: ForcedPass, hand: [Card]) -> Text {
  others = listed(pass.past.map(other => "the {hand[other].short_name()}"))
  way = if pass.way == :up { "over" } else { "under" }
  "The {hand[pass.card].short_name()} also had to go {way} {others}."
}

test "a request never asks for exactly none" {
  (counts, sentence) = each(
    (Counts { hearts: 3, clubs: 1 }, "Show exactly 3 hearts, 1 club, no diamonds and no spades."),
    (Counts { hearts: 1, spades: 2 }, "Show exactly 1 heart, no clubs, no diamonds and 2 spades."),
    (Counts { spades: 1 }, "Show exactly 1 spade, no hearts, no clubs and no diamonds."),
    (Counts {}, "Show no hearts, no clubs, no diamonds and no spades."),
  )

  expect request(counts).join(" ") == sentence
}

test advice {
  3, 5, false => "hide 2"
  3, 2, true  => "show 1"
  0, 0, false => "right"
  0, 0, true  => "not whole"
}
