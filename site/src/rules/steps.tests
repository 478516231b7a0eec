import random
import ../testing/answers { follow, homemade, layout_of, read_steps }
import ../testing/samples { tangle }
import ../wording
import ./campaign
import ./challenge { Challenge }
import ./dealer { Style }
import ./geometry { Pose, direction }
import ./judge { solves }

test "a dealer's answer takes one firm slip if it's woven, and otherwise none" {
  (style, seed) = (each(Style.all), each(0..3))
  answer = dealer.deal(style, seed)?.answer else panic("nothing was dealt")
  Steps { order, slips } = steps_for(answer)
  expect slips.map(slip => slip.contact) == if style == :woven { [:firm] } else { [] }
  expect order == answer.positions() or answer.cards_over(answer.size() - 1).size > 1
}

test "a numbered answer is already in order, and only its top card is tucked" {
  answer = campaign.numbered(each(1..=campaign.last_number)).answer
  top = answer.size() - 1
  slips = answer.cards_over(top).map(upper => Pair { upper, lower: top, contact: :firm })
  expect steps_for(answer) == Steps { order: answer.positions(), slips }
}

test "the steps bring every two cards that touch into the answer's order" (seed: u32) {
  answer = tangle(seed)
  table = follow(steps_for(answer), answer, answer.poses)
  for a in answer.positions() {
    for b in answer.positions() {
      expect not answer.are_touching(a, b) or table.is_over(a, b) == answer.is_over(a, b)
    }
  }
}

test "a homemade weave's steps solve it, even with every card a little out" (seed: u32) {
  var rng = random.new(seed)
  for challenge in homemade(seed, reach: 30, stays_woven: true) {
    (answer, steps) = (challenge.answer, steps_for(challenge.answer))
    for _ in 0..2 {
      shaky = answer.poses.map(pose => pose.shifted(direction(rng.float() * 360.0) * 1.2))
      expect solves(follow(steps, answer, shaky), challenge.goal)
    }
  }
}

test "the samples include plain stacks, and weaves in which more than one card is tucked" {
  counts = List.filled_by(200, seed => steps_for(tangle(seed)).slips.size)
  expect [0, 1, 2].all(count => counts.has(count))
}

// No corner is over 53 mm from a card's center, so 2.69° moves none by more than 2.5 mm.
fn misplacings(pose: Pose) -> List<Pose> {
  shifts = List.filled_by(8, at => pose.shifted(direction(F64(at) * 45.0 + pose.degrees) * 2.499))
  shifts + [pose, pose.spun(2.69), pose.spun(-2.69)]
}

fn expect_steps_to_have_slack(challenge: Challenge) {
  answer = challenge.answer
  said = read_steps(wording.stacking(answer), answer)
  for card, place in answer.poses {
    for pose in misplacings(place) {
      var poses = copy answer.poses
      poses[card] = pose
      expect solves(follow(said, answer, poses), challenge.goal)
    }
  }
}

test "the steps solve a numbered challenge or a deal with any one card 2.5 mm out" {
  expect_steps_to_have_slack(
    if each(true, false) {
      campaign.numbered(each(1..=campaign.last_number))
    } else {
      dealer.deal(:woven, each(0..8)) else panic("nothing was dealt")
    }
  )
}

test "the steps solve a homemade challenge with any one card 2.5 mm out" {
  made = homemade(each(0..60), reach: 8, stays_woven: false)
  expect_steps_to_have_slack(made[made.size - 1])
}

// Each of three aces overlaps the next by less than 2.5 mm, so any one slip may have nothing to do.
test "a weave that only just holds together opens, and its slip is for cards that touch" {
  answer = layout_of("AUAR6AAQMH6TSBZNDYARAYP5HEDS2AADCBQ72OIHFUFAP5WQCHTS42AUBP2GT5ILOBLRNQTMM4")
  expect wording.stacking(answer).ends_with("Then slip the A♦ under the A♥, if they touch.")
  expect_steps_to_have_slack(Challenge.from_answer(answer) else panic("it isn't fair"))
}
