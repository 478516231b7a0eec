import ./cards { Suit }
import ./geometry { direction }

// The 2 of spades lies on the 6 of hearts, and three more cards are right under the two.
fn two_on_six(two: Pose) -> Layout {
  cards = [(3, Suit.clubs), (4, Suit.diamonds), (5, Suit.clubs), (6, Suit.hearts), (2, Suit.spades)]
  poses: List<Pose> = [two, two, two, Pose {}, two]
  Layout(cards.map(((rank, suit)) => Card { rank, suit }), poses, allows_tucks: false)
}

test "a challenge asks for what its answer shows, and deals the same cards in order" {
  challenge = Challenge.from_answer(two_on_six(Pose.at(31.5, 0))) else panic("refused")
  expect challenge.goal == Counts { hearts: 3, spades: 2 }
  expect challenge.start.cards.map(card => card.short_name()) == ["6♥", "3♣", "5♣", "4♦", "2♠"]
  expect survey(challenge.start).off_mat_count() == 0
  expect challenge.in_answer(Card { rank: 6, suit: :hearts }) == 3
}

// The hearts' columns run from 10.3 mm to 21.7 mm, on each side of the middle.
test "a layout that works, but only just, makes no challenge" {
  (edge, is_fair) = each((7.7, true), (7.9, false), (-7.7, true), (-7.9, false))
  answer = two_on_six(Pose.at(31.5 + edge, 0))
  expect solves(answer, Counts { hearts: 3, spades: 2 })
  expect (Challenge.from_answer(answer) is not none) == is_fair
}

test "a layout that only just fits the mat makes no challenge" {
  var answer = two_on_six(Pose.at(31.5, 0))
  answer.place(0, Pose.at(53.5, 0))
  expect survey(answer).is_legal() and Challenge.from_answer(answer) is none
}

test "a partly covered pip, or too few cards, makes no challenge" {
  expect Challenge.from_answer(two_on_six(Pose.at(16, 0))) is none
  expect Challenge.from_answer(
    Layout([Card { rank: 1, suit: :clubs }], [Pose {}], allows_tucks: false)
  ) is none
}

// The cards' long edges face the middle, so they leave a hole as long as they're over 31.5 mm out.
test "a loop needs a hole with room to spare" {
  (distance, is_roomy) = each((33.0, false), (35.0, true))
  poses =
    [0.0, 120.0, 240.0].map(degrees => Pose { center: direction(degrees) * distance, degrees })
  var layout = Layout(List.filled(3, Card { rank: 1, suit: :clubs }), poses, allows_tucks: true)
  layout.tuck(2, :down, 0)
  expect layout.stacking.is_loop(2, 1, 0)
  expect has_slack(layout) == is_roomy
}
