// Keeps cards from passing through each other.
//
// Three cards can lie in a loop, each over the next, but only round a hole, because at any one spot
// some card is on top. A loop whose cards share a spot is a knot, which real cards can't make.
import ./footprint { Footprint, share_ground }
import ./geometry { Pose }
import ./stacking { Stacking, Way, keeps_other_pairs, never_turns_back }

// Saying `returns` spares each proof from showing that the geometry does.
spec fn is_knot(poses: [Pose], stacking: Stacking, a: Int, b: Int, c: Int) -> Bool {
  opaque

  stacking.is_loop(a, b, c) and all_meet(poses, a, b, c) returns _ and all_meet(poses, a, b, c)
}

// The cards are taken in a fixed order, so that rounding can't make the answer depend on it.
fn all_meet(poses: [Pose], a: Int, b: Int, c: Int) -> Bool {
  (first, last) = (min(a, min(b, c)), max(a, max(b, c)))
  poses_meet(poses[first], poses[a + b + c - first - last], poses[last])
}

fn poses_meet(a: Pose, b: Pose, c: Pose) -> Bool {
  share_ground([Footprint { pose: a }, Footprint { pose: b }, Footprint { pose: c }])
}

// This card is in no knot.
pub spec fn is_untied(poses: [Pose], stacking: Stacking, card: Int) -> Bool {
  every b in 0..poses.size, c in 0..poses.size { not is_knot(poses, stacking, card, b, c) }
}

pub spec fn has_no_knot(poses: [Pose], stacking: Stacking) -> Bool {
  every a in 0..poses.size, b in 0..poses.size, c in 0..poses.size {
    not is_knot(poses, stacking, a, b, c)
  }
}

// Finds two cards that make a knot with this one: the one that's below it, and the one above.
pub fn find_knot(poses: [Pose], stacking: Stacking, card: Int) -> (Int, Int)? {
  require 0 <= card < poses.size
  claim match result {
    some((below, above)) => 0 <= below < poses.size
      and 0 <= above < poses.size
      and is_knot(poses, stacking, card, below, above)
    none => is_untied(poses, stacking, card)
  }

  for below in 0..poses.size {
    for above in 0..poses.size {
      if stacking.is_loop(card, below, above) and all_meet(poses, card, below, above) {
        return (below, above)
      }
    }
  }

  none
}

// Moves a card on, past one neighbor after another, until it's in no knot. It never turns back, so
// at worst it ends up at the top or the bottom.
pub fn untie(poses: [Pose], edit stacking: Stacking, card: Int, way: Way) {
  require 0 <= card < poses.size
  claim is_untied(poses, stacking, card)
  claim keeps_other_pairs(card, old stacking, stacking)
  claim never_turns_back(card, way, old stacking, stacking)
  claim if has_no_knot(poses, old stacking) { identical(stacking, old stacking) }
  claim goes_no_further(poses, card, way, old stacking, stacking)
  claim terminates

  while find_knot(poses, stacking, card) is some((below, above)) {
    // Each pass is one that every way out of the knots has to make.
    invariant goes_no_further(poses, card, way, old stacking, stacking)
    decreases range_list(0, poses.size).count(other => not stacking.is_past(card, way, other))

    spec before = stacking
    next = if way == :up { above } else { below }
    prove every rival: Stacking {
      if leads_to(poses.size, card, way, before, rival) and is_untied(poses, rival, card) {
        rival.is_past(card, way, next)
      }
    } by {
      only_way_out(poses, card, way, before, rival, below, above)
    }

    stacking.put_past(card, way, next)
    proof count_differs_at(
      range_list(0, poses.size),
      next,
      other => not before.is_past(card, way, other),
      other => not stacking.is_past(card, way, other),
    )
  }
}

// Whether the card could get from one stacking to the other, by going this way.
pub spec fn leads_to(size: Size, card: Int, way: Way, from: Stacking, to: Stacking) -> Bool {
  keeps_other_pairs(card, from, to) and every other in 0..size {
    if from.is_past(card, way, other) { to.is_past(card, way, other) }
  }
}

// Every other way of going on, until the card is in no knot, passes all of the same cards.
spec fn goes_no_further(
  poses: [Pose],
  card: Int,
  way: Way,
  before: Stacking,
  after: Stacking,
) -> Bool {
  require 0 <= card < poses.size

  every rival: Stacking {
    if leads_to(poses.size, card, way, before, rival) and is_untied(poses, rival, card) {
      leads_to(poses.size, card, way, after, rival)
    }
  }
}

// A card that goes on one way can only leave a knot by passing the neighbor that's on that side.
proof fn only_way_out(
  poses: [Pose],
  card: Int,
  way: Way,
  before: Stacking,
  after: Stacking,
  below: Int,
  above: Int,
) {
  require 0 <= card < poses.size and 0 <= below < poses.size and 0 <= above < poses.size
  require is_knot(poses, before, card, below, above)
  claim if leads_to(poses.size, card, way, before, after) and is_untied(poses, after, card) {
    after.is_past(card, way, if way == :up { above } else { below })
  }

  if leads_to(poses.size, card, way, before, after) and is_untied(poses, after, card) {
    prove not is_knot(poses, after, card, below, above)
  }
}

// After a move, only the card that moved has to be untied. Saying so keeps the moves' proofs quick.
pub proof fn new_knots_have_the_card(
  card: Int,
  poses_before: [Pose],
  before: Stacking,
  poses: [Pose],
  after: Stacking,
) {
  require poses.size == poses_before.size and 0 <= card < poses.size
  require every other in 0..poses.size {
    other == card or identical(poses[other], poses_before[other])
  }

  require has_no_knot(poses_before, before) and keeps_other_pairs(card, before, after)
  require is_untied(poses, after, card)
  claim has_no_knot(poses, after)
}
