import ../rules/campaign

test "a saved layout is refused if nobody could have made it" {
  answer = campaign.numbered(1).answer
  var cards = saved_cards(answer)
  expect Attempt(cards, :unsolved, Hinting(:unused)).layout(answer) == answer
  match each("lost", "far", "itself", "loop") {
    "lost" => cards.truncate(4)
    "far" => cards[0].x = 1e300
    "itself" => cards[0].under.push(0)
    else => cards[4].under.push(0)
  }

  expect Attempt(cards, :unsolved, Hinting(:unused)).layout(answer) is none
}

test "an attempt is saved under the names that it always has been" {
  attempt = Attempt([], :helped, Hinting(:picture).put_away())
  expect json.encode(attempt)
    == `{"cards":[],"hints":"picture","medal":"helped","showing":"unused","fresh_starts":1}`
}
