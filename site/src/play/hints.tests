import ../rules/campaign
import ../rules/cards { Suit }

test "in each suit, the counts that a hint gives add up to the goal" {
  challenge = campaign.numbered(each(1..=campaign.last_number))
  for suit in Suit.all {
    cards = challenge.start.cards.filter(card => card.suit == suit)
    expect cards.sum(card => pips_to_show(challenge, card)) == challenge.goal.get(suit)
  }
}
