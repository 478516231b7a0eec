// Slides and spins cards that have been tucked at random, and watches what each one passes.
import random { Rng }
import ../rules/geometry { Point, direction }
import ../rules/stacking { Stacking }
import ../testing/samples { rests_on, scatter_or_tangle }
import ./play { Play }

// The cards that this one overlapped and still does, but is now on the other side of.
fn passed(before: Layout, after: Layout, card: Int) -> List<Int> {
  before.positions().filter(other => {
    before.is_over(card, other) != after.is_over(card, other)
      and before.are_touching(card, other)
      and after.are_touching(card, other)
  })
}

// The card was in a weave, and can't stay as it was, whichever side it takes of the cards it meets.
fn closes_a_hole(before: Layout, after: Layout, card: Int) -> Bool {
  var choices: List<Stacking> = [before.stacking]
  for other in before.positions() {
    if other == card or before.are_touching(card, other) { continue }
    for at in 0..choices.size {
      choices[at].put_over(card, other)
      choices.push(choices[at])
      choices[at].put_over(other, card)
    }
  }

  rests_on(before, card, card)
    and choices.all(choice => before.rearranged(after.poses, choice) is none)
}

fn slide_or_spin(edit play: Play, card: Int, edit rng: Rng) {
  play.select(card)
  if rng.chance(0.3) {
    play.spin(rng.float() * 90.0 - 45.0)
  } else {
    play.nudge(direction(rng.float() * 360.0) * rng.float() * 40.0)
  }
}

test "a card passes one that it overlaps just when it closes a weave's hole, and says so" {
  seed = each(0..200)
  var rng = random.new(seed), play = Play.drafting(scatter_or_tangle(seed))
  for turn in 0..10 {
    (before, card) = (copy play.layout, turn % play.layout.size())
    slide_or_spin(edit play, card, edit rng)
    gone_past = passed(before, play.layout, card)
    expect gone_past.is_empty() != closes_a_hole(before, play.layout, card)
    if play.layout == before { continue }
    expect (play.forced_pass is none) == gone_past.is_empty()
    expect gone_past.all(other => (play.forced_pass?.past else []).has(other))
  }
}

test "wherever a drag wanders, its card passes one that it overlaps only to close a hole" {
  seed = each(0..200)
  var rng = random.new(seed), play = Play.drafting(scatter_or_tangle(seed))
  card = rng.below(play.layout.size())
  var at = play.layout.poses[card].center, heading = rng.float() * 360.0
  play.select(card)
  play.press(1, at)
  for _ in 0..60 {
    before = play.shown()
    heading += rng.float() * 40.0 - 20.0
    at = at + direction(heading) * 5.0
    at = at * (44.0 / at.length())
    play.drag(1, at)
    if not passed(before, play.shown(), card).is_empty() {
      expect closes_a_hole(before, play.shown(), card)
      return
    }
  }

  last = play.shown()
  play.release(1)
  expect play.layout == last and play.forced_pass is none
}

test "however its cards are slid, a plain stack keeps its order" {
  seed = each(0..200)
  start = scatter_or_tangle(seed)
  if start.positions().any(card => rests_on(start, card, card)) { return }
  var rng = random.new(seed), play = Play.drafting(start)
  for _ in 0..20 { slide_or_spin(edit play, rng.below(start.size()), edit rng) }

  // Brought together in the middle, the cards show their order.
  for card in start.positions() {
    play.select(card)
    play.nudge(Point {} - play.layout.poses[card].center)
    expect play.forced_pass is none
  }

  for upper in start.positions() {
    for lower in start.positions() {
      expect not rests_on(start, upper, lower) or play.layout.is_over(upper, lower)
    }
  }
}

test "a plain stack keeps its order when a card is taken from the draft" {
  start = scatter_or_tangle(each(0..100))
  if start.size() == 5 or start.positions().any(card => rests_on(start, card, card)) { return }
  var play = Play.drafting(start)
  play.select(5)
  play.revise(:remove)
  for upper in 0..5 {
    for lower in 0..5 {
      expect not rests_on(start, upper, lower) or play.layout.is_over(upper, lower)
    }
  }
}
