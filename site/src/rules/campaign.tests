import random { Rng }
import ./geometry { direction }
import ./hardness { needs_tuck }
import ./judge { Counts, solves }

test "the first challenge asks for three hearts, one club and nothing else" {
  expect numbered(1).goal == Counts { hearts: 3, clubs: 1 }
}

test "tucks are allowed in the second half, and needed in the last chapter" {
  number = each(1..=last_number)
  challenge = numbered(number)
  expect challenge.start.allows_tucks == (number > 12)
  expect needs_tuck(challenge.start.cards, challenge.goal) == (number > 18)
  expect chapter(style_of(number)).has(number)
}

test "every challenge starts with all of its cards on the mat" {
  expect judge.survey(numbered(each(1..=last_number)).start).off_mat_count() == 0
}

// No point of a card moves by more than the shift and the turn together. The furthest is 53 mm from
// its center, so a degree moves it by less than 0.93 mm.
fn knocked(pose: Pose, millimeters: F64, edit rng: Rng) -> Pose {
  shift = millimeters * rng.float()
  turn = (millimeters - shift) / 0.93 * (if rng.chance(0.5) { 1.0 } else { -1.0 })
  pose.shifted(direction(rng.float() * 360.0) * shift).spun(turn)
}

test "every numbered answer survives a shaky hand" { shake(numbered(each(1..=last_number))) }

test "a dealt answer survives a shaky hand" {
  shake(dealer.deal(each(Style.all), each(10..14)) else panic("nothing was dealt"))
}

fn shake(challenge: Challenge) {
  var rng = random.new(1)
  for _ in 0..40 {
    var all_knocked = copy challenge.answer
    for card, pose in challenge.answer.poses {
      var one_knocked = copy challenge.answer
      one_knocked.place(card, knocked(pose, 2.5, edit rng))
      expect solves(one_knocked, challenge.goal)
      all_knocked.place(card, knocked(pose, 1.25, edit rng))
    }

    expect solves(all_knocked, challenge.goal)
  }
}
