import random
import ./campaign
import ./challenge { Challenge }
import ./dealer { Style }
import ./geometry { Point, Pose, direction }
import ./judge { solves }
import ./samples { tangle }

test "a dealer's answer is already in order, and only its top card is tucked" {
  challenge = if each(true, false) {
    campaign.numbered(each(1..=campaign.last_number))
  } else {
    dealer.deal(each(Style.all), each(0..3)) else panic("nothing was dealt")
  }

  answer = challenge.answer
  top = answer.size() - 1
  under = answer.cards_over(top)
  expect bottom_up(answer) == answer.positions()
  expect tucks_after(answer, answer.positions())
    == if under.is_empty() { [] } else { [Tuck { card: top, under }] }
}

fn follow_steps(answer: Layout, poses: [Pose]) -> Layout {
  var table = Layout(answer.cards, poses, true)
  order = bottom_up(answer)
  for card in order { table.restack(card, :up) }
  for tuck in tucks_after(answer, order) {
    for other in tuck.under {
      if table.are_touching(tuck.card, other) { table.tuck(tuck.card, :down, other) }
    }
  }

  table
}

test "the steps bring every two cards that touch into the answer's order" (seed: u32) {
  answer = tangle(seed)
  table = follow_steps(answer, answer.poses)
  for a in answer.positions() {
    for b in answer.positions() {
      expect not answer.are_touching(a, b) or table.is_over(a, b) == answer.is_over(a, b)
    }
  }
}

test "a homemade weave's steps solve it, even with every card a little out" (seed: u32) {
  var rng = random.new(seed)
  var answer = copy campaign.numbered(rng.between(19, 24)).answer
  for _ in 0..60 {
    var next = answer
    (card, other) = (rng.below(6), rng.below(6))
    if next.are_touching(card, other) {
      next.tuck(card, if rng.chance(0.5) { :up } else { :down }, other)
    } else {
      next.place(card, next.poses[card].shifted(direction(rng.float() * 360.0) * 20.0))
    }

    if as_plain_stack(next) is not none { continue }
    challenge = Challenge.from_answer(next) else continue
    answer = next
    shaky = answer.poses.map(pose => pose.shifted(direction(rng.float() * 360.0) * 1.2))
    expect solves(follow_steps(answer, shaky), challenge.goal)
  }
}

test "the samples include plain stacks, and weaves in which more than one card is tucked" {
  counts = List.filled_by(200, seed => tucks_after(tangle(seed), bottom_up(tangle(seed))).size)
  expect [0, 1, 2].all(count => counts.has(count))
}

// The card that shows at each spot of a grid, and the cards that lie beneath it there.
fn spots(layout: Layout, per_millimeter: F64) -> List<(Point, Int, List<Int>)> {
  var found = List<(Point, Int, List<Int>)>()
  reach = (96.0 * per_millimeter).to_int() else panic("too fine")
  for x in -reach..=reach {
    for y in -reach..=reach {
      point = Point { x: F64(x), y: F64(y) } / per_millimeter
      top = layout.card_at(point) else continue
      beneath = layout.positions().filter(card => {
        card != top and (Footprint { pose: layout.poses[card] }).distance_to(point) < 0.0
      })

      found.push((point, top, beneath))
    }
  }

  found
}

// The model picks up cards from the top. It's stuck if each that's left lies beneath another in
// sight.
fn can_be_picked_up(layout: Layout, per_millimeter: F64) -> Bool {
  seen = spots(layout, per_millimeter)
  var left = layout.positions()
  loop {
    free = left.first_where(card => {
      not seen.any(((_, top, beneath)) => left.has(top) and beneath.has(card))
    })

    if free is none { return left.is_empty() }
    left.retain(card => card != free)
  }
}

// Sample 84's weave shows only in a sliver, which it takes the finer grid to find.
test "tucks can be dropped just when a plain stack shows the same card at every spot" {
  layout = tangle(each(0..100))
  if as_plain_stack(layout) is some(plain) {
    expect spots(layout, 0.5).all(((point, top, _)) => plain.card_at(point) == top)
  } else {
    expect not can_be_picked_up(layout, 0.5) or not can_be_picked_up(layout, 3.0)
  }
}

test "a weave stands in the way of a plain stack only while all of its crossings show" {
  var layout = copy campaign.numbered(19).answer
  expect as_plain_stack(layout) is none

  // The 8♣ is laid over the whole corner where the 5♣ crosses the 5♦.
  layout.restack(0, :up)
  layout.place(0, Pose.at(30, 30, 0))
  expect layout.stacking.is_loop(5, 3, 2) and as_plain_stack(layout) is not none
}

test "a stack that has no loop keeps its order, even between cards that are hidden or apart" (
  seed: u32,
) {
  var layout = tangle(seed), rng = random.new(seed)
  for card in rng.sample(layout.positions(), layout.size()) { layout.restack(card, :up) }
  expect as_plain_stack(layout)?.stacking == layout.stacking
}
