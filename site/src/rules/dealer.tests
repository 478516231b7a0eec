test "every style deals, and a seed always deals the same" {
  (style, seed) = (each(Style.all), each(0..6))
  challenge = deal(style, seed) else panic("nothing was dealt")
  expect challenge.start.size() == style.hand_size
  expect Suit.all.all(suit => challenge.start.cards.any(card => card.suit == suit))
  expect deal(style, seed) == challenge and deal(style, seed + 1) != challenge
}
