import ./judge { solves }

test "every style deals, and a seed always deals the same" {
  (style, seed) = (each(Style.all), each(0..6))
  challenge = deal(style, seed) else panic("nothing was dealt")
  expect challenge.start.size() == style.hand_size
  expect Suit.all.all(suit => challenge.start.cards.any(card => card.suit == suit))
  expect deal(style, seed) == challenge and deal(style, seed + 1) != challenge
}

// No point of a card moves by more than the shift and the turn together. The furthest is 53 mm from
// its center, so a degree moves it by less than 0.93 mm.
fn knocked(pose: Pose, millimeters: F64, edit rng: Rng) -> Pose {
  shift = millimeters * rng.float()
  turn = (millimeters - shift) / 0.93 * (if rng.chance(0.5) { 1.0 } else { -1.0 })
  pose.shifted(direction(rng.float() * 360.0) * shift).spun(turn)
}

test "an answer survives a shaky hand" {
  (style, seed) = (each(Style.all), each(10..14))
  challenge = deal(style, seed) else panic("nothing was dealt")
  var rng = random.new(seed)
  for _ in 0..40 {
    var all_knocked = copy challenge.answer
    for card, pose in challenge.answer.poses {
      var one_knocked = copy challenge.answer
      one_knocked.place(card, knocked(pose, 2.5, edit rng))
      expect solves(one_knocked, challenge.goal)
      all_knocked.place(card, knocked(pose, 1.25, edit rng))
    }

    expect solves(all_knocked, challenge.goal)
  }
}
