import ./geometry { Pose }

// The 6 of hearts is under the 2 of spades. The six's rows are 30 mm apart, and its columns 32 mm.
fn six_under_two(six: Pose, two: Pose) -> Layout {
  Layout(
    [Card { rank: 6, suit: :hearts }, Card { rank: 2, suit: :spades }],
    [six, two],
    allows_tucks: false,
  )
}

test "an edge between the columns hides one of them" {
  layout = six_under_two(Pose {}, Pose.at(31.5, 0))
  expect survey(layout).visible() == Counts { hearts: 3, spades: 2 }
  expect solves(layout, Counts { hearts: 3, spades: 2 })
}

test "the counts have to be exact, in every suit" {
  layout = six_under_two(Pose {}, Pose.at(31.5, 0))
  expect not solves(layout, Counts { hearts: 2, spades: 2 })
  expect not solves(layout, Counts { hearts: 4, spades: 2 })
  expect not solves(layout, Counts { hearts: 3 })
  expect not solves(layout, Counts { hearts: 3, spades: 2, clubs: 1 })
  expect not solves(layout, Counts { diamonds: 3, clubs: 2 })
}

test "a partly covered pip isn't counted, and spoils a layout whose counts are right" {
  layout = six_under_two(Pose {}, Pose.at(47.5, 0))
  expect survey(layout).visible() == Counts { hearts: 3, spades: 2 }
  expect survey(layout).partial_count() == 3
  expect not solves(layout, Counts { hearts: 3, spades: 2 })
}

test "a card that's over the rim spoils a layout whose counts are right" {
  layout = six_under_two(Pose.at(26, 0), Pose.at(57.5, 0))
  expect survey(layout).visible() == Counts { hearts: 3, spades: 2 }
  expect survey(layout).off_mat_count() == 1
  expect not solves(layout, Counts { hearts: 3, spades: 2 })
}

test "pips turn with their card, and only a card that's over them hides them" {
  var layout = six_under_two(Pose.at(0, 0, 90), Pose.at(46.5, 0))
  expect survey(layout).visible() == Counts { hearts: 4, spades: 2 }
  layout.place(1, Pose.at(20, 0, 90))
  expect survey(layout).visible() == Counts { hearts: 2, spades: 2 }
  layout.restack(0, :up)
  expect survey(layout).visible() == Counts { hearts: 6, spades: 1 }
}
