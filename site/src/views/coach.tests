import test_tabs { css, open_tab, role }
import ../rules/geometry { Point }
import ../testing/answers { near_miss, read_steps }
import ../testing/hands { in_sight, is_solved, lay_on_top, link_to }
import ../testing/samples { card_named }

with test_tabs

// In challenge 19's answer, each five shows four pips, and the 10♥ and the 8♣ are hidden.
test "the first hint gives each card's count, and the second shows an answer" {
  tab = open_tab("/?challenge=19")
  tab.click("5 of spades")
  expect tab.count(css(".aim")) == 0
  tab.click("Hint")
  expect tab.texts(css(".aim")) == ["aim: 4", "aim: 0", "aim: 4", "aim: 0", "aim: 4", "aim: 4"]
  expect tab.count(css(".target")) == 0 and not tab.is_visible(role(:img, "One answer"))

  tab.click("Answer")
  expect tab.is_visible(role(:img, "One answer")) and tab.is_disabled("Answer")
  expect tab.has_text(css(".coach"), "up: 8♣, 10♥, 5♣, 5♠, 5♥, 5♦. Then slip the 5♦ under the 5♣.")
  place = "translate(-1.00 -46.00) rotate(268.00)"
  expect tab.attribute(css(".target"), "transform") == place
  expect tab.attribute(css(".coach [data-card='5♠']"), "transform") == place
}

test "hints don't carry over to another challenge" {
  tab = open_tab("/")
  tab.click("Hint")
  tab.click("Challenge 1")
  tab.click(css(".tile", text: "2"))
  expect tab.count(css(".aim")) == 0 and tab.is_enabled("Hint")
}

test "the aims cover no card, and a hint moves no button" {
  (width, height) = each((320, 640), (1280, 800))
  tab = open_tab("/?challenge=22")
  tab.resize(width, height)
  depth = tab.bounding_box("Undo").y - tab.bounding_box(css(".hand")).y
  tab.click("Hint")
  expect (tab.bounding_box("Undo").y - tab.bounding_box(css(".hand")).y).is_near(depth, 0.5)
  (aims, cards) = (tab.bounding_boxes(css(".aim")), tab.bounding_boxes(css(".slot button")))
  expect aims.size == 6 and aims.all(aim => not cards.any(card => card.overlaps(aim)))
}

test "on a phone, the answer is between the mat and the tools, and in view with the mat" {
  (width, height) = each((320, 640), (390, 740))
  tab = open_tab("/?challenge=22")
  tab.resize(width, height)
  tab.click("Hint")
  tab.click("Answer")
  (mat, answer) = (tab.bounding_box(css(".table")), tab.bounding_box(role(:img, "One answer")))
  expect 0.0 <= answer.y - (mat.y + mat.height) <= 30.0
  expect answer.y + answer.height <= tab.bounding_box(css(".hand")).y
  expect mat.y >= 0.0 and answer.y + answer.height <= F64(height)
}

test "Answer's steps solve a homemade weave with one card a little too far up" {
  set_time_limit(2m)
  (answer, too_far) = (near_miss(), each(1.0, 0.0, 0.3, 2.0))
  tab = open_tab(link_to(answer))
  for button in ["Hint", "Answer"] { tab.click(button) }
  said = read_steps(tab.texts(css(".coach p"))[0], answer)
  for card in said.order {
    face = answer.cards[card]
    error = Point { y: if face == card_named("10♦") { -too_far } else { 0.0 } }
    lay_on_top(tab, face, answer.poses[card].shifted(error))
  }

  for slip in said.slips {
    tab.click(answer.cards[slip.lower].name())
    tab.click("Slip under {answer.cards[slip.upper].name()}")
  }

  expect is_solved(tab) and in_sight(tab) == "5 5 3 6"
}
