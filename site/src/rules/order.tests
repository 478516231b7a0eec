import ./campaign
import ./dealer { Style }
import ./samples { tangle }

test "a dealer's answer is already in order, and only its top card is tucked" {
  challenge = if each(true, false) {
    campaign.numbered(each(1..=campaign.last_number))
  } else {
    dealer.deal(each(Style.all), each(0..3)) else panic("nothing was dealt")
  }

  answer = challenge.answer
  top = answer.size() - 1
  under = answer.cards_over(top)
  expect bottom_up(answer) == answer.positions()
  expect tucks_after(answer, answer.positions())
    == if under.is_empty() { [] } else { [Tuck { card: top, under }] }
}

fn follow_steps(answer: Layout) -> Layout {
  var table = Layout(answer.cards, answer.poses, true)
  order = bottom_up(answer)
  for card in order { table.restack(card, :up) }
  for tuck in tucks_after(answer, order) {
    for other in tuck.under {
      expect table.are_touching(tuck.card, other)
      table.tuck(tuck.card, :down, other)
    }
  }

  table
}

test "the steps bring every two cards that touch into the answer's order" (seed: u32) {
  answer = tangle(seed)
  table = follow_steps(answer)
  for a in answer.positions() {
    for b in answer.positions() {
      expect not answer.are_touching(a, b) or table.is_over(a, b) == answer.is_over(a, b)
    }
  }
}

test "the samples include plain stacks, and weaves in which more than one card is tucked" {
  counts = List.filled_by(200, seed => tucks_after(tangle(seed), bottom_up(tangle(seed))).size)
  expect [0, 1, 2].all(count => counts.has(count))
}
