// The sentences that the page makes from its numbers.
import ./play/play { Slip }
import ./rules/cards { Card, Suit }
import ./rules/dealer { Style }
import ./rules/judge { Counts, Survey }

pub table chapter_title(style: Style) -> Str {
  :gentle  => "First hands"
  :sharp   => "Sharp angles"
  :crowded => "Full table"
  :woven   => "Woven"
}

pub table chapter_summary(style: Style) -> Str {
  :gentle  => "Five low cards"
  :sharp   => "More pips, and awkward numbers"
  :crowded => "Six cards, and you may tuck"
  :woven   => "No plain stack will do"
}

// Such as "3 hearts, 1 club, no diamonds and no spades".
pub fn goal(counts: Counts) -> Text {
  listed(Suit.all.map(suit => {
    count = counts.get(suit)
    if count == 0 { "no {suit.name}" } else { count.with_noun(suit.singular, suit.name) }
  }))
}

pub fn listed(items: [Text]) -> Text {
  [.., _, last] = items else return items.join("")
  "{items[..items.size - 1].join(", ")} and {last}"
}

pub fn advice(wanted: Int, visible: Int) -> Text {
  if visible > wanted { return "hide {visible - wanted}" }
  if visible < wanted { "show {wanted - visible}" } else { "right" }
}

// What keeps a layout from counting, if anything does.
pub fn faults(survey: Survey) -> Text? {
  var parts = List<Text>()
  (off_mat, partial) = (survey.off_mat_count(), survey.partial_count())
  if off_mat > 0 {
    parts.push("{off_mat.with_noun("card is", "cards are")} off the mat")
  }

  if partial > 0 {
    parts.push("{partial.with_noun("pip is", "pips are")} partly covered")
  }

  if parts.is_empty() { none } else { "{listed(parts)}." }
}

pub fn slip(slip: Slip, hand: [Card]) -> Text {
  others = listed(slip.past.map(other => "the {hand[other].short_name()}"))
  way = if slip.way == :up { "over" } else { "under" }
  "The {hand[slip.card].short_name()} also had to go {way} {others}."
}

expect goal(Counts { hearts: 3, clubs: 1 }) == "3 hearts, 1 club, no diamonds and no spades"
expect [advice(3, 5), advice(3, 2), advice(0, 0)] == ["hide 2", "show 1", "right"]
