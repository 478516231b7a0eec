import random
import ../testing/samples { draft_a, rests_on, scatter_or_tangle, tight_weave, upright }
import ./campaign
import ./geometry { direction }

// Off the mat, near the rim, partly covered and near an edge.
fn tally(layout: Layout) -> (Int, Int, Int, Int) {
  found = review(layout)
  (found.count(:off_mat), found.count(:near_rim), found.count(:partial), found.count(:near_edge))
}

// A heart is 11.4 mm wide. With the six at -16, those in sight end at -26.3 and the hidden ones
// start at -5.7. The ace's edge is 31.5 mm left of its center.
test "a pip, seen or hidden, is too near an edge within 2.5 mm, and then partly covered" {
  (six, ace, partial, near) = each(
    (-16.0, 7.75, 0, 0),
    (-16.0, 7.65, 0, 3),
    (-16.0, 7.0, 0, 3),
    (-16.0, 4.0, 3, 0),
    (-23.25, 16.0, 0, 0),
    (-23.35, 16.0, 0, 3),
    (-26.0, 16.0, 3, 0),
  )

  expect tally(draft_a(six, ace)) == (0, 0, partial, near)
  expect review(draft_a(six, ace)).is_fair() == (partial + near == 0)
}

test "just the three hearts in sight are marked" {
  marked = review(draft_a(ace: 7.0)).flaws[3].near_edge
  for at, pip in draft_a().cards[3].pips() { expect marked[at] == (pip.center.x < 0.0) }
}

test "a card is too near the rim, and then off the mat" {
  (six, off, near) = each((-51.0, 0, 0), (-54.0, 0, 1), (-56.0, 1, 0))
  found = review(draft_a(six: six))
  expect tally(draft_a(six: six)) == (off, near, 0, 0) and found.is_fair() == (off + near == 0)
  expect found.flaws[3].is_near_rim == (near == 1)
}

test "a layout that shows what the fan does isn't fair" {
  var pile = upright([("A♥", 0.0), ("A♣", 0.0), ("A♦", 0.0), ("A♠", 0.0), ("2♠", 0.0)])
  expect review(pile).is_solved_by_fan and not review(pile).is_fair()
  pile.restack(3, :up)
  expect review(pile).is_fair()
}

test "the three cards round a hole that's too small are marked" {
  (distance, is_tight) = each((33.0, true), (35.0, false))
  found = review(tight_weave(distance))
  expect found.flaws.map(card => card.is_round_tight_hole)
    == [false, false] + List.filled(3, is_tight)
  expect found.is_fair() == not is_tight
}

test "an answer that's knocked about is called fair just when it makes a challenge" (seed: u32) {
  var rng = random.new(seed)
  var layout = copy campaign.numbered(rng.between(1, campaign.last_number)).answer
  for _ in 0..8 {
    expect review(layout).is_fair() == (Challenge.from_answer(layout) is not none)
    card = rng.below(layout.size())
    layout.place(card, layout.poses[card].shifted(direction(rng.float() * 360.0) * 1.5))
  }
}

test "only cards that are woven together are said to be round a hole" {
  layout = scatter_or_tangle(each(0..300))
  for card, flaws in review(layout).flaws {
    expect not flaws.is_round_tight_hole or rests_on(layout, card, card)
  }
}
