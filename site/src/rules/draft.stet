// The changes that a maker can make, besides moving cards. Each is none if it's refused, and leaves
// the other cards as they lie.
import ./cards { Card }
import ./challenge { fan_of, is_hand }
import ./code { rounded }
import ./geometry { Pose }
import ./layout { Layout }
import ./mat { is_in_reach, is_on_mat, pushed_onto_mat }
import ./plain_stack { as_plain_stack }
import ./stacking { Stacking }

// A draft's cards lie only where a link can say that they do, so what's judged is what's sent.
// Rounding never takes a card off the mat.
pub fn settled(pose: Pose) -> Pose {
  near = rounded(pose)
  if is_on_mat(pose) and not is_on_mat(near) { rounded(pushed_onto_mat(near)) } else { near }
}

pub fn first_draft() -> Layout {
  claim is_hand(result.cards)

  hand = [
    Card { rank: 5, suit: :hearts },
    Card { rank: 4, suit: :clubs },
    Card { rank: 3, suit: :diamonds },
    Card { rank: 1, suit: :spades },
    Card { rank: 2, suit: :spades },
  ]

  fanned_out(Layout(hand, List.filled(5, Pose {}), allows_tucks: false))
}

pub fn fanned_out(draft: Layout) -> Layout {
  claim is_permutation(result.cards, draft.cards) and result.allows_tucks == draft.allows_tucks

  fan = fan_of(draft)
  Layout(fan.cards, fan.poses.map(settled), fan.allows_tucks)
}

// A draft is saved as its code. Anyone can edit that, so it's none unless a maker could have left
// it.
pub fn from_code(written: Str) -> Layout? {
  claim if result is some(draft) { is_hand(draft.cards) }

  draft = try code.read(written)
  if is_hand(draft.cards) and draft.poses.all(is_in_reach) { draft } else { none }
}

// The new card goes on top, in the middle.
pub fn added(draft: Layout, face: Card) -> Layout? {
  claim (result is not none) == is_hand(draft.cards + [face])
  claim if result is some(next) {
    next.cards == draft.cards + [face]
      and identical(next.poses, draft.poses + [Pose {}])
      and next.allows_tucks == draft.allows_tucks
      and every a in 0..next.size(), b in 0..a {
        next.is_over(a, b) == (a == draft.size() or draft.is_over(a, b))
      }
  }

  cards = draft.cards + [face]
  if not is_hand(cards) { return none }
  stacking = Stacking.from(cards.size, (a, b) => a == draft.size() or draft.is_over(a, b))
  Layout.checked(cards, draft.poses + [Pose {}], stacking, draft.allows_tucks)
    else panic("a card on top is in no loop")
}

pub fn swapped(draft: Layout, card: Int, face: Card) -> Layout? {
  require 0 <= card < draft.size()
  claim if result is some(next) {
    is_hand(next.cards)
      and next.size() == draft.size()
      and (every at, now in next.cards {
        now == if at == card { face } else { draft.cards[at] }
      })
      and identical(next.poses, draft.poses)
      and identical(next.stacking, draft.stacking)
      and next.allows_tucks == draft.allows_tucks
  }

  var cards = draft.cards
  cards[card] = face
  if not is_hand(cards) { return none }
  Layout.checked(cards, draft.poses, draft.stacking, draft.allows_tucks)
    else panic("no card has moved")
}

pub fn removed(draft: Layout, card: Int) -> Layout? {
  require 0 <= card < draft.size()
  claim if is_hand(draft.cards) { (result is not none) == (draft.size() == 6) }
  claim if result is some(next) {
    is_hand(next.cards)
      and next.size() == draft.size() - 1
      and next.allows_tucks == draft.allows_tucks
      and every a in 0..next.size() {
        next.cards[a] == draft.cards[skipping(card, a)]
          and identical(next.poses[a], draft.poses[skipping(card, a)])
          and every b in 0..a {
            next.is_over(a, b) == draft.is_over(skipping(card, a), skipping(card, b))
          }
      }
  }

  var cards = draft.cards, poses = draft.poses
  cards.remove(card)
  poses.remove(card)
  if not is_hand(cards) { return none }
  stacking =
    Stacking.from(cards.size, (a, b) => draft.is_over(skipping(card, a), skipping(card, b)))
  Layout.checked(cards, poses, stacking, draft.allows_tucks)
    else panic("fewer cards make no new loop")
}

// Where a card was in the hand, before another was taken out.
fn skipping(gone: Int, card: Int) -> Int {
  if card < gone { card } else { card + 1 }
}

pub fn with_tucks(draft: Layout, allows_tucks: Bool) -> Layout? {
  claim if result is some(next) {
    next.cards == draft.cards
      and identical(next.poses, draft.poses)
      and next.allows_tucks == allows_tucks
  }

  if not allows_tucks { return as_plain_stack(draft) }
  Layout.checked(draft.cards, draft.poses, draft.stacking, allows_tucks: true)
    else panic("no card has moved")
}
