import random
import ../testing/samples { tangle }
import ./campaign
import ./challenge { Challenge }
import ./dealer { Style }
import ./geometry { Pose, direction }
import ./judge { solves }
import ./plain_stack { as_plain_stack }

test "a dealer's answer takes one firm slip if it's woven, and otherwise none" {
  (style, seed) = (each(Style.all), each(0..3))
  answer = dealer.deal(style, seed)?.answer else panic("nothing was dealt")
  Steps { order, slips } = steps_for(answer)
  expect slips.map(slip => slip.contact) == if style == :woven { [:firm] } else { [] }
  expect order == answer.positions() or answer.cards_over(answer.size() - 1).size > 1
}

test "a numbered answer is already in order, and only its top card is tucked" {
  answer = campaign.numbered(each(1..=campaign.last_number)).answer
  top = answer.size() - 1
  slips = answer.cards_over(top).map(upper => Pair { upper, lower: top, contact: :firm })
  expect steps_for(answer) == Steps { order: answer.positions(), slips }
}

fn follow_steps(answer: Layout, poses: [Pose]) -> Layout {
  var table = Layout(answer.cards, poses, allows_tucks: true)
  Steps { order, slips } = steps_for(answer)
  for card in order { table.restack(card, :up) }
  for slip in slips {
    if table.are_touching(slip.lower, slip.upper) { table.tuck(slip.lower, :down, slip.upper) }
  }

  table
}

test "the steps bring every two cards that touch into the answer's order" (seed: u32) {
  answer = tangle(seed)
  table = follow_steps(answer, answer.poses)
  for a in answer.positions() {
    for b in answer.positions() {
      expect not answer.are_touching(a, b) or table.is_over(a, b) == answer.is_over(a, b)
    }
  }
}

test "a homemade weave's steps solve it, even with every card a little out" (seed: u32) {
  var rng = random.new(seed)
  var answer = copy campaign.numbered(rng.between(19, 24)).answer
  for _ in 0..60 {
    var next = answer
    (card, other) = (rng.below(6), rng.below(6))
    if next.are_touching(card, other) {
      next.tuck(card, if rng.chance(0.5) { :up } else { :down }, other)
    } else {
      next.place(card, next.poses[card].shifted(direction(rng.float() * 360.0) * 20.0))
    }

    if as_plain_stack(next) is not none { continue }
    challenge = Challenge.from_answer(next) else continue
    answer = next
    shaky = answer.poses.map(pose => pose.shifted(direction(rng.float() * 360.0) * 1.2))
    expect solves(follow_steps(answer, shaky), challenge.goal)
  }
}

test "the samples include plain stacks, and weaves in which more than one card is tucked" {
  counts = List.filled_by(200, seed => steps_for(tangle(seed)).slips.size)
  expect [0, 1, 2].all(count => counts.has(count))
}
