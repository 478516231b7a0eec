// Turns a draft's tucks off, by finding a plain stack that looks the same.
import ./footprint { share_open_ground }
import ./layout { Layout }
import ./stacking { Stacking, comes_before }

// The same cards without leave to tuck. It's none if no plain stack would look the same.
pub fn as_plain_stack(layout: Layout) -> Layout? {
  claim if result is some(plain) {
    plain.cards == layout.cards and identical(plain.poses, layout.poses) and not plain.allows_tucks
  }

  order = bottom_up(layout)
  for at, card in order {
    if order[..at].any(
      earlier => layout.is_over(earlier, card) and is_seen_on(layout, earlier, card)
    ) {
      return none
    }
  }

  stacking = Stacking.from(layout.size(), (upper, lower) => comes_before(order, lower, upper))
  Layout.checked(layout.cards, layout.poses, stacking, allows_tucks: false)
    else panic("an order has no loop")
}

// Puts the cards in order, as nearly as a weave allows. Each is the one that lies on the fewest of
// those that are left. An overlap that's in sight counts for most, and one that's hidden for more
// than a pair that don't touch.
fn bottom_up(layout: Layout) -> List<Int> {
  var order = List<Int>(), left = layout.positions()
  while left.min_by(card => weight_on(layout, card, left)) is some(lowest) {
    order.push(lowest)
    left.retain(card => card != lowest)
  }

  order
}

fn weight_on(layout: Layout, card: Int, others: [Int]) -> (Int, Int, Int) {
  under = others.filter(other => layout.is_over(card, other))
  touched = under.filter(other => layout.are_touching(card, other))
  (touched.count(other => is_seen_on(layout, card, other)), touched.size, under.size)
}

// Whether there's a spot where this card shows, and has the other beneath it.
fn is_seen_on(layout: Layout, card: Int, other: Int) -> Bool {
  share_open_ground(layout.footprints([card, other]), layout.footprints(layout.cards_over(card)))
}
