import random
import ../rules/draft { settled }
import ../rules/fairness { review }
import ../rules/geometry { direction }

// Each card is crept outward until the draft stops being fair, which is where rounding would tell.
test "a draft has a link just when it's fair, and that opens with its cards, request and tucks" (
  seed: u32,
) {
  var rng = random.new(seed)
  var layout = copy campaign.numbered(rng.between(1, campaign.last_number)).answer
  (card, way) = (rng.below(layout.size()), direction(rng.float() * 360.0))
  var fair = copy layout.poses[card], step = 8.0
  for _ in 0..12 {
    layout.place(card, settled(fair.shifted(way * step).spun(step)))
    step /= 2.0
    offered = Puzzle.from_draft(layout)
    expect (offered is not none) == review(layout).is_fair()
    id = offered?.id() else continue
    fair = layout.poses[card]
    opened = Puzzle.from_id(id)?.challenge() else panic("the link doesn't open")
    expect "challenge={id}".size <= 200 and opened.goal == survey(layout).visible()
    expect opened.start.size() == layout.size()
      and layout.cards.all(face => opened.start.cards.has(face))
    expect opened.start.allows_tucks == layout.allows_tucks
  }
}
