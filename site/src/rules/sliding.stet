// Decides which cards a slid card ends up over, and which under.
//
// It should stay on its side of each card that it overlapped. Of those that it was apart from, it
// may take either side, whatever the stacking says. `was_apart` tells which those are.
import ./geometry { Pose }
import ./knots { find_knot, has_no_knot, is_untied, leads_to, untie }
import ./stacking { Stacking, keeps_other_pairs }

// Nothing has changed but the card's side of those that it was apart from.
pub spec fn passes_nothing(
  card: Int,
  was_apart: [Bool],
  before: Stacking,
  after: Stacking,
) -> Bool {
  keeps_other_pairs(card, before, after) and every other in 0..was_apart.size {
    was_apart[other] or after.is_over(card, other) == before.is_over(card, other)
  }
}

// Fits a card that has been slid in among the others, in three steps if it has made a knot.
//
// 1. `lowest_fit` finds which cards it has to be over, if it's to stay on those that it lay on.
// 2. It's raised over each of those that it was apart from. Sinking alone could only get it out of
//    the knot by diving under a card that it lay on.
// 3. It sinks out of any knot that's left.
//
// If the card can pass nothing, then the lowest fit passes nothing. After step 2 it's at or above
// that fit, and `untie` sinks no further than it must, so step 3 passes nothing either. Otherwise
// the card has closed a weave's hole, and step 3 takes it under.
pub fn fit_in(poses: [Pose], edit stacking: Stacking, card: Int, was_apart: [Bool]) {
  require 0 <= card < poses.size and was_apart.size == poses.size and not was_apart[card]
  claim is_untied(poses, stacking, card)
  claim keeps_other_pairs(card, old stacking, stacking)
  claim if has_no_knot(poses, old stacking) { identical(stacking, old stacking) }
  claim every other in 0..poses.size {
    if not was_apart[other] and (old stacking).is_over(other, card) {
      stacking.is_over(other, card)
    }
  }

  claim every choice: Stacking {
    if passes_nothing(card, was_apart, old stacking, choice) and is_untied(poses, choice, card) {
      passes_nothing(card, was_apart, old stacking, stacking)
    }
  }

  if find_knot(poses, stacking, card) is none { return }
  lowest = lowest_fit(poses, stacking, card, was_apart)
  for other in 0..poses.size {
    invariant passes_nothing(card, was_apart, old stacking, stacking)
    invariant every done in 0..other {
      if was_apart[done] and lowest.is_over(card, done) { stacking.is_over(card, done) }
    }

    if was_apart[other] and lowest.is_over(card, other) { stacking.put_over(card, other) }
  }

  spec raised = stacking
  untie(poses, edit stacking, card, :down)

  // The lowest fit is at or beneath the card once it's raised, and so it still is once it has sunk.
  prove if passes_nothing(card, was_apart, old stacking, lowest) {
    leads_to(poses.size, card, :down, raised, lowest)
  }

  prove if passes_nothing(card, was_apart, old stacking, lowest) {
    leads_to(poses.size, card, :down, stacking, lowest)
  }

  prove if passes_nothing(card, was_apart, old stacking, lowest) {
    passes_nothing(card, was_apart, old stacking, stacking)
  }
}

// How low a card could lie, and still be over all of those that it lay on. It's put under every
// card that it was apart from, and then rises only past those that a knot forces it to.
fn lowest_fit(poses: [Pose], stacking: Stacking, card: Int, was_apart: [Bool]) -> Stacking {
  require 0 <= card < poses.size and was_apart.size == poses.size and not was_apart[card]
  claim is_untied(poses, result, card)
  claim every choice: Stacking {
    if passes_nothing(card, was_apart, stacking, choice) and is_untied(poses, choice, card) {
      passes_nothing(card, was_apart, stacking, result)
    }
  }

  var lowest = stacking
  for other in 0..poses.size {
    invariant passes_nothing(card, was_apart, stacking, lowest)

    if was_apart[other] { lowest.put_over(other, card) }
  }

  spec sunk = lowest
  untie(poses, edit lowest, card, :up)
  prove every choice: Stacking {
    if passes_nothing(card, was_apart, stacking, choice) {
      leads_to(poses.size, card, :up, sunk, choice)
    }
  }

  lowest
}
