// The help that a player can ask for, a step at a time. It all comes from the challenge's answer.
import json { Json }
import ../rules/cards { Card }
import ../rules/challenge { Challenge }
import ../rules/geometry { Pose }
import ../rules/judge { sights }

// `counts` says how many pips each card shows, and `picture` shows where each one lies.
pub type Hints = unused | counts | picture
pub Hints is Json

pub fn Hints.next(self) -> Hints {
  claim result != :unused

  if self == :unused { :counts } else { :picture }
}

pub fn Hints.or_further(self, other: Hints) -> Hints {
  if Int(self) >= Int(other) { self } else { other }
}

pub fn pips_to_show(challenge: Challenge, card: Card) -> Int {
  sights(challenge.answer, challenge.in_answer(card)).count(sight => sight == :visible)
}

pub fn pose_in_answer(challenge: Challenge, card: Card) -> Pose {
  challenge.answer.poses[challenge.in_answer(card)]
}
