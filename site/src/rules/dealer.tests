import ./judge { Counts }

test "every style deals, and a seed always deals the same" {
  (style, seed) = (each(Style.all), each(0..6))
  challenge = deal(style, seed) else panic("nothing was dealt")
  expect challenge.start.size() == style.hand_size
  expect Suit.all.all(suit => challenge.start.cards.any(card => card.suit == suit))
  expect deal(style, seed) == challenge and deal(style, seed + 1) != challenge
}

// A link holds only the seed, so a change to these goals changes the links that people have sent.
test "old links still give the same challenges" {
  expect deal(:gentle, 1234)?.goal == Counts { hearts: 6, clubs: 1, diamonds: 2, spades: 6 }
  expect deal(:sharp, 1234)?.goal == Counts { hearts: 4, clubs: 1, diamonds: 2, spades: 5 }
  expect deal(:crowded, 1234)?.goal == Counts { hearts: 0, clubs: 8, diamonds: 5, spades: 9 }
  expect deal(:woven, 1234)?.goal == Counts { hearts: 7, clubs: 5, diamonds: 9, spades: 5 }
}
