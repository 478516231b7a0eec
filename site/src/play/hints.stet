// The help that a player can ask for, a step at a time. It all comes from the challenge's answer.
import json { Json }
import ../rules/cards { Card }
import ../rules/challenge { Challenge }
import ../rules/geometry { Pose }
import ../rules/judge { sights }

// `counts` says how many pips each card shows, and `picture` shows where each one lies.
pub type Hints = unused | counts | picture
pub Hints is Json

pub fn Hints.next(self) -> Hints {
  claim result != :unused

  if self == :unused { :counts } else { :picture }
}

pub fn Hints.or_further(self, other: Hints) -> Hints {
  if Int(self) >= Int(other) { self } else { other }
}

// How one challenge's hints stand. Those that are put away still count as taken.
pub type Hinting {
  pub readonly taken: Hints,
  pub readonly showing: Hints,
  // How often they've been put away. It tells which of two tabs is behind.
  pub readonly fresh_starts: Size,
}
  claim Int(@showing) <= Int(@taken)

// Unless it's told otherwise, all that was taken is showing.
pub fn Hinting.new(taken: Hints, showing: Hints? = none, fresh_starts: Size = 0) -> Hinting {
  shown = showing else taken
  Hinting { taken: taken.or_further(shown), showing: shown, fresh_starts }
}

pub fn Hinting.next(self) -> Hinting {
  claim result.showing == if @showing == :unused { Hints.counts } else { Hints.picture }
  claim Int(result.taken) >= Int(@taken) and result.fresh_starts == @fresh_starts

  Hinting(@taken, showing: @showing.next(), fresh_starts: @fresh_starts)
}

pub fn Hinting.put_away(self) -> Hinting {
  claim result.showing == :unused and result.taken == @taken
  claim result.fresh_starts > @fresh_starts

  Hinting { taken: @taken, showing: :unused, fresh_starts: @fresh_starts + 1 }
}

// Brings together what two tabs know. Only hints asked for since the last fresh start are shown.
pub fn Hinting.merged(self, other: Hinting) -> Hinting {
  is_later = (@fresh_starts, Int(@showing)) >= (other.fresh_starts, Int(other.showing))
  Hinting { ..if is_later { self } else { other }, taken: @taken.or_further(other.taken) }
}

// A tab that hasn't heard that the hints were put away can't bring them back, whatever it shows.
pub proof fn hints_stay_away(newest: Hinting, behind: Hinting) {
  require behind.fresh_starts <= newest.fresh_starts
  claim if newest.put_away() returns away {
    behind.merged(away).showing == :unused and away.merged(behind).showing == :unused
  }
}

pub fn pips_to_show(challenge: Challenge, card: Card) -> Int {
  sights(challenge.answer, challenge.in_answer(card)).count(sight => sight == :visible)
}

pub fn pose_in_answer(challenge: Challenge, card: Card) -> Pose {
  challenge.answer.poses[challenge.in_answer(card)]
}
