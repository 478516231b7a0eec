// A challenge can only be made from a layout that solves it.
import ./cards { Card }
import ./geometry { Point, Pose }
import ./judge { Counts, solves, survey }
import ./layout { Layout }
import ./mat { pushed_onto_mat }
import ./slack { has_slack }

// How many cards a hand can have. The claims spell out 5 and 6, so that they check these too.
pub const fewest_cards = 5
pub const most_cards = 6

pub type Challenge {
  pub readonly goal: Counts,
  pub readonly start: Layout,
  pub readonly answer: Layout,
}
  claim 5 <= @start.size() <= 6
  // No card comes twice, so a hint can tell which is meant.
  claim every card in @answer.cards { @answer.cards.count(other => other == card) == 1 }
  claim solves(@answer, @goal) and has_slack(@answer)
  // The answer uses the player's cards and the player's moves, and leaves something to do.
  claim is_permutation(@start.cards, @answer.cards)
  claim @start.allows_tucks == @answer.allows_tucks
  claim not solves(@start, @goal)

// Asks for whatever this layout shows. Returns none if that wouldn't be a fair challenge.
pub fn Challenge.from_answer(take answer: Layout) -> Challenge? {
  claim if result is some(challenge) { identical(challenge.answer, answer) }
  claim if result is some(challenge) { challenge.goal == survey(answer).visible() }

  if not is_hand(answer.cards) { return none }
  goal = survey(answer).visible()
  if not solves(answer, goal) or not has_slack(answer) { return none }
  start = fan_of(answer)
  if solves(start, goal) { return none }
  Challenge { goal, start, answer }
}

pub fn is_hand(cards: [Card]) -> Bool {
  claim result
    == (5 <= cards.size <= 6
      and every later in 0..cards.size, earlier in 0..later { cards[earlier] != cards[later] })

  fewest_cards <= cards.size <= most_cards
    and cards.all(card => cards.count(other => other == card) == 1)
}

// The cards start in a fan, as if they'd been held in a hand. They're sorted, so that their order
// gives nothing away.
pub fn fan_of(layout: Layout) -> Layout {
  claim is_permutation(result.cards, layout.cards) and result.allows_tucks == layout.allows_tucks

  hand = layout.cards.sorted_by(card => (Int(card.suit), card.rank))
  Layout(hand, List.filled_by(hand.size, card => fanned(card, hand.size)), layout.allows_tucks)
}

fn fanned(card: Int, hand_size: Int) -> Pose {
  degrees = (F64(card) / F64(hand_size - 1) - 0.5) * 84.0
  center = Point { y: 42 } + Point { y: -56 }.turned(degrees)
  pushed_onto_mat(Pose { center }.spun(degrees))
}

// Where one of the player's cards is in the answer.
pub fn Challenge.in_answer(self, card: Card) -> Int {
  claim 0 <= result < @answer.size() and @answer.cards[result] == card

  @answer.cards.find(card) else panic("the answer has every card of the hand")
}
