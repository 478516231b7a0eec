import test_tabs { css, open_tab, role }

with test_tabs

// In challenge 19's answer, each five shows four pips, and the 10♥ and the 8♣ are hidden.
test "the first hint gives each card's count, and the second shows an answer" {
  tab = open_tab("/?challenge=19")
  tab.click("5 of spades")
  expect tab.count(css(".aim")) == 0
  tab.click("Hint")
  expect tab.texts(css(".aim")) == ["aim: 4", "aim: 0", "aim: 4", "aim: 0", "aim: 4", "aim: 4"]
  expect tab.count(css(".target")) == 0 and not tab.is_visible(role(:img, "One answer"))

  tab.click("Answer")
  expect tab.is_visible(role(:img, "One answer")) and tab.is_disabled("Answer")
  expect tab.has_text(css(".coach"), "up: 8♣, 10♥, 5♣, 5♠, 5♥, 5♦. Then slip the 5♦ under the 5♣.")
  place = "translate(-1.00 -46.00) rotate(268.00)"
  expect tab.attribute(css(".target"), "transform") == place
  expect tab.attribute(css(".coach [data-card='5♠']"), "transform") == place
}

test "a double click takes only one hint" {
  tab = open_tab("/")
  tab.double_click("Hint")
  expect tab.count(css(".aim")) == 5 and not tab.is_visible(role(:img, "One answer"))
}

test "hints don't carry over to another challenge" {
  tab = open_tab("/")
  tab.click("Hint")
  tab.click("Challenge 1")
  tab.click(css(".tile", text: "2"))
  expect tab.count(css(".aim")) == 0 and tab.is_enabled("Hint")
}
