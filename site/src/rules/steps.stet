// How to build an answer by hand: lay its cards in a plain stack, and then slip some under others.
import ./footprint { share_ground }
import ./layout { Layout }
import ./slack { slack }
import ./stacking { comes_before }
import ./weave { straightened }

// `slight` cards may touch or not, if one of them is out of place by as much as the slack allows.
pub type Contact = apart | slight | firm

pub data Pair { upper: Int, lower: Int, contact: Contact }

// `order` runs from the bottom up. Each slip then takes its lower card under its upper one.
pub data Steps { order: List<Int>, slips: List<Pair> }

// Every two cards that may touch end up as the answer has them. A fair answer has room round its
// holes, so a slip takes a card past no other that it should be over.
pub fn steps_for(answer: Layout) -> Steps {
  wanted = straightened(answer)
  pairs = wanted.positions().flat_map(lower => {
    wanted.cards_over(lower)
      .map(upper => Pair { upper, lower, contact: contact(wanted, upper, lower) })
  })

  order = orders_of(wanted.positions()).min_by(it => work_left(pairs, it))
    else panic("any cards have some order")
  slips = pairs.filter(pair => pair.contact != :apart and is_upside_down(pair, order))

  // Going from the bottom up, a card is only slipped among cards that are already right. It goes
  // under the highest of them first, or it would pass that one on its way to the others.
  Steps { order, slips: order.flat_map(card => highest_first(wanted, slips, card)) }
}

// A slip needs its cards to touch, so the best order leaves none to those that might not.
fn work_left(pairs: [Pair], order: [Int]) -> (Int, Int, Int) {
  contacts = pairs.filter(pair => is_upside_down(pair, order)).map(pair => pair.contact)
  (contacts.count(it => it == :slight), contacts.count(it => it == :firm), contacts.size)
}

fn highest_first(wanted: Layout, slips: [Pair], card: Int) -> List<Pair> {
  own = slips.filter(slip => slip.lower == card)
  own.sorted_by(slip => own.count(other => wanted.is_over(other.upper, slip.upper)))
}

fn contact(layout: Layout, a: Int, b: Int) -> Contact {
  other = layout.footprint(b)
  if share_ground([layout.footprint(a, margin: -slack), other]) { return :firm }
  if share_ground([layout.footprint(a, margin: slack), other]) { :slight } else { :apart }
}

fn is_upside_down(pair: Pair, order: [Int]) -> Bool { comes_before(order, pair.upper, pair.lower) }

// Six cards have 720.
fn orders_of(cards: [Int]) -> List<List<Int>> {
  if cards.is_empty() { return [[]] }
  cards.flat_map(
    first => orders_of(cards.filter(card => card != first)).map(rest => [first] + rest)
  )
}
