import random
import ../testing/samples { tangle }
import ./campaign
import ./geometry { Point, Pose }

// The card that shows at each spot of a grid, and the cards that lie beneath it there.
fn spots(layout: Layout, per_millimeter: F64) -> List<(Point, Int, List<Int>)> {
  var found = List<(Point, Int, List<Int>)>()
  reach = (96.0 * per_millimeter).to_int() else panic("too fine")
  for x in -reach..=reach {
    for y in -reach..=reach {
      point = Point { x: F64(x), y: F64(y) } / per_millimeter
      top = layout.card_at(point) else continue
      beneath = layout.positions().filter(card => {
        card != top and layout.footprint(card).distance_to(point) < 0.0
      })

      found.push((point, top, beneath))
    }
  }

  found
}

// The model picks up cards from the top. It's stuck if each that's left lies beneath another in
// sight.
fn can_be_picked_up(layout: Layout, per_millimeter: F64) -> Bool {
  seen = spots(layout, per_millimeter)
  var left = layout.positions()
  loop {
    free = left.first_where(card => {
      not seen.any(((_, top, beneath)) => left.has(top) and beneath.has(card))
    })

    if free is none { return left.is_empty() }
    left.retain(card => card != free)
  }
}

// Sample 84's weave shows only in a sliver, which it takes the finer grid to find.
test "tucks can be dropped just when a plain stack shows the same card at every spot" {
  layout = tangle(each(0..100))
  if as_plain_stack(layout) is some(plain) {
    expect spots(layout, 0.5).all(((point, top, _)) => plain.card_at(point) == top)
  } else {
    expect not can_be_picked_up(layout, 0.5) or not can_be_picked_up(layout, 3.0)
  }
}

test "a weave stands in the way of a plain stack only while all of its crossings show" {
  var layout = copy campaign.numbered(19).answer
  expect as_plain_stack(layout) is none

  // The 8♣ is laid over the whole corner where the 5♣ crosses the 5♦.
  layout.restack(0, :up)
  layout.place(0, Pose.at(30, 30, 0))
  expect layout.stacking.is_loop(5, 3, 2) and as_plain_stack(layout) is not none
}

test "a stack that has no loop keeps its order, even between cards that are hidden or apart" (
  seed: u32,
) {
  var layout = tangle(seed), rng = random.new(seed)
  for card in rng.sample(layout.positions(), layout.size()) { layout.restack(card, :up) }
  expect as_plain_stack(layout)?.stacking == layout.stacking
}
