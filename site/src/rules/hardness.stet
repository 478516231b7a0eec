// What any answer to a goal has to do, going by the hand alone.
import ./cards { Card, Suit }
import ./judge { Counts, solves, survey }
import ./layout { Layout }

// How many suits can't be made up from whole cards. Each takes a card with an edge between its
// pips.
pub fn cuts_needed(hand: [Card], goal: Counts) -> Int {
  Suit.all.count(suit => not whole_card_totals(hand, suit).has(goal.get(suit)))
}

fn whole_card_totals(hand: [Card], suit: Suit) -> List<Int> {
  var totals: List<Int> = [0]
  for card in hand {
    if card.suit == suit { totals += totals.map(total => total + card.rank) }
  }

  totals
}

// A plain stack has a top card, which shows all of its pips. If that's too many whichever card it
// is, the cards have to be woven.
pub fn needs_tuck(hand: [Card], goal: Counts) -> Bool {
  hand.all(card => card.rank > goal.get(card.suit))
}

pub proof fn no_plain_stack_will_do(layout: Layout, goal: Counts) {
  require layout.size() > 0 and needs_tuck(layout.cards, goal)
  require every a in 0..layout.size(), b in 0..layout.size(), c in 0..layout.size() {
    not layout.stacking.is_loop(a, b, c)
  }

  claim not solves(layout, goal)

  // The top card alone already shows more of its suit than the goal allows.
  top = top_of_first(layout, layout.size())
  found = survey(layout).findings[top]
  prove found.visible(found.card.suit) == found.card.rank
}

// Without a loop, one of the first `count` cards is over all the others.
spec fn top_of_first(layout: Layout, count: Int) -> Int {
  require 1 <= count <= layout.size()
  require every a in 0..layout.size(), b in 0..layout.size(), c in 0..layout.size() {
    not layout.stacking.is_loop(a, b, c)
  }

  claim 0 <= result < count
  claim every other in 0..count { not layout.is_over(other, result) }

  if count == 1 { return 0 }
  top = top_of_first(layout, count - 1)
  if layout.is_over(count - 1, top) { count - 1 } else { top }
}

test "whole cards make some goals, and the rest need cuts or a tuck" {
  hand = [
    Card { rank: 3, suit: :hearts },
    Card { rank: 5, suit: :hearts },
    Card { rank: 4, suit: :clubs },
  ]
  expect cuts_needed(hand, Counts { hearts: 8 }) == 0
  expect cuts_needed(hand, Counts { hearts: 4, clubs: 4 }) == 1
  expect cuts_needed(hand, Counts { hearts: 2, clubs: 1 }) == 2
  expect needs_tuck(hand, Counts { hearts: 2, clubs: 3 })
  expect not needs_tuck(hand, Counts { hearts: 3, clubs: 3 })
}
