import test_tabs { BoundingBox, BrowserTab, css, open_tab, role, wait }
import ../rules/campaign
import ../rules/cards { Card }
import ../rules/geometry { Point, Pose }
import ../rules/layout { Layout }
import ../testing/hands {
  copy_answer, drag, in_sight, is_solved, lay_in_a_row, lay_on_top, open_draft, open_page, pose_of,
  showing, table_of, tuck_notice,
}
import ../testing/samples { card_named }

with test_tabs

test "tucks are offered from challenge 13" {
  (number, is_offered) = each((12, false), (13, true))
  tab = open_tab("/?challenge={number}")
  tab.press("1")
  expect tab.is_visible(role(:group, "Tuck the selected card")) == is_offered
}

// Challenge 13's fan is 4♥ 6♥ 8♥ 4♣ 7♦ 7♠, from the bottom up, and they all meet at its foot.
test "a card can be tucked between two others, and says which it had to pass" {
  tab = open_tab("/?challenge=13")
  tab.click("7 of spades")
  tab.click("Slip under 4 of clubs")
  expect tab.texts(css(".tucks button")) == ["under 4", "under 6", "under 8", "over 4", "over 7"]
  expect tab.is_visible("The 7♠ also had to go under the 7♦.")
  expect showing(tab)[4] == "7 of 7" and showing(tab)[5] != "7 of 7"
  tab.click("Undo")
  expect showing(tab)[5] == "7 of 7"
  expect not tab.is_visible("The 7♠ also had to go under the 7♦.")
}

test "a card that's slipped over another rises past those in its way, and says which" {
  tab = open_tab("/?challenge=13")
  tab.click("4 of hearts")
  tab.click("Slip over 4 of clubs")
  expect tuck_notice(tab) == "The 4♥ also had to go over the 6♥ and the 8♥."
  expect showing(tab) == ["3 of 4", "0 of 6", "0 of 8", "1 of 4", "1 of 7", "7 of 7"]
  tab.click("Undo")
  expect tuck_notice(tab) == ""
}

test "a card can't be tucked under one that it doesn't touch" {
  tab = open_tab("/?challenge=13")
  lay_on_top(tab, Card { rank: 4, suit: :hearts }, Pose.at(-40, 0))
  lay_on_top(tab, Card { rank: 7, suit: :spades }, Pose.at(40, 0))
  expect tab.is_disabled("Slip under 4 of hearts") and tab.is_enabled("Slip under 7 of diamonds")
}

// In challenge 19's answer, each of four fives hides one pip of the next.
test "a weave is drawn as it's judged, and comes undone if its hole is closed" {
  set_time_limit(2m)
  tab = open_tab("/?challenge=19")
  copy_answer(tab, campaign.numbered(19))
  expect is_solved(tab) and in_sight(tab) == "4 4 4 4"
  for (lower, upper) in [("5♣", "5♠"), ("5♠", "5♥"), ("5♥", "5♦"), ("5♦", "5♣")] {
    expect is_drawn_under(tab, lower, upper) and not is_drawn_under(tab, upper, lower)
  }

  drag(tab, pose_of(tab, "5♦").center, Point {})
  expect tuck_notice(tab).starts_with("The 5♦ also had to go under the 5♥")
  expect not is_solved(tab)
}

test "a card that closes a weave's hole by the arrow keys is still said to have gone under" {
  set_time_limit(2m)
  tab = open_tab("/?challenge=19")
  copy_answer(tab, campaign.numbered(19))
  tab.click("5 of diamonds")
  for _ in 0..4 { tab.press("shift+up") }
  expect is_drawn_under(tab, "5♦", "5♥")
  expect tuck_notice(tab) == "The 5♦ also had to go under the 5♥ and the 5♠."
}

// Whether one card is clipped by an outline that lies where the other does.
fn is_drawn_under(tab: BrowserTab, lower: Str, upper: Str) -> Bool {
  place = tab.attribute(css("[data-card='{upper}']"), "transform") else panic("no {upper}")
  clip = tab.attribute(css("clipPath:has([transform='{place}'])"), "id") else panic("no outline")
  tab.count(css("[clip-path='url(#{clip})'] [data-card='{lower}']")) == 1
}

// Presses a spot of the window, whatever has come to be there.
fn press_at(tab: BrowserTab, spot: BoundingBox, is_by_touch: Bool) {
  page = tab.bounding_box(css("main"))
  (x, y) = (spot.x + spot.width / 2.0 - page.x, spot.y + spot.height / 2.0 - page.y)
  if is_by_touch {
    tab.finger_down(css("main"), x, y)
    tab.finger_up()
  } else {
    tab.point_at(css("main"), x, y)
    tab.pointer_down()
    tab.pointer_up()
  }

  wait(1s)
}

test "two presses on one spot undo two moves after a notice, and two more redo them" {
  (width, height, other, passed) = each(
    (1280, 800, "8 of hearts", "the 4♣ and the 7♦"),
    (320, 640, "4 of hearts", "the 6♥, the 8♥, the 4♣ and the 7♦"),
    (390, 740, "4 of hearts", "the 6♥, the 8♥, the 4♣ and the 7♦"),
  )

  is_phone = width < 400
  tab = open_page("/?challenge=13", has_touch_screen: is_phone, window: (width, height))
  fan = table_of(tab)
  for button in ["Hint", "7 of spades", "Spin left", "Slip under {other}"] { tab.click(button) }
  expect tab.is_visible("The 7♠ also had to go under {passed}.")
  tucked = table_of(tab)

  tab.hover("Undo")
  (undo, redo) = (tab.bounding_box("Undo"), tab.bounding_box("Redo"))
  for _ in 0..2 { press_at(tab, undo, is_phone) }
  expect table_of(tab) == fan and tab.count(css(".aim")) == 6
  for _ in 0..2 { press_at(tab, redo, is_phone) }
  expect table_of(tab) == tucked
}

// No notice is longer than the first of these, which names four cards, with all of the tens.
test "no button moves as a notice comes and goes, whatever its length, and it covers none" {
  set_time_limit(2m)
  (width, height) = each((320, 640), (390, 740), (736, 400), (820, 1100), (1280, 800), (1920, 1080))
  cards = ["9♠", "9♥", "10♣", "10♦", "10♥", "10♠"].map(card_named)
  tab = open_draft(Layout(cards, List.filled(6, Pose {}), allows_tucks: true))
  tab.resize(width, height)
  tab.click("10 of spades")

  // At the foot of a page that scrolls, even a change below the buttons would move them.
  tab.scroll_by(css(".tucks"), 0, 2000)
  wait(1s)
  buttons = tab.bounding_boxes(css(".tools button"))
  for other in cards[..4] {
    tab.click("Slip under {other.name()}")
    expect tuck_notice(tab).contains("also had to go under")
    expect tab.bounding_boxes(css(".tools button")) == buttons
    words = tab.bounding_box(css(".slip span"))
    expect not buttons.any(button => button.overlaps(words))
    tab.click("Undo")
    expect tab.bounding_boxes(css(".tools button")) == buttons
  }
}

// What shows of challenge 13's 4♥, 4♣ and 7♠.
fn row_shows(tab: BrowserTab) -> Text {
  all = showing(tab)
  "{all[0]}, {all[3]}, {all[5]}"
}

// A tuck can leave cards in a row whose ends don't touch. That's a plain stack, and no weave.
fn open_row_in_13() -> BrowserTab {
  tab = open_tab("/?challenge=13")
  lay_in_a_row(tab, [("4♣", 0.0), ("4♥", -40.0), ("7♠", 40.0)])
  tab.click("4 of clubs")
  tab.click("Slip over 7 of spades")
  tab
}

test "the top card of a row slides over the far end" {
  set_time_limit(2m)
  tab = open_row_in_13()
  if each(false, true) { tab.reload() }
  expect row_shows(tab) == "4 of 4, 2 of 4, 4 of 7"
  drag(tab, Point { x: -40 }, Point { x: -20 })
  expect row_shows(tab) == "4 of 4, 0 of 4, 4 of 7" and tuck_notice(tab) == ""
}

test "the top card of a saved row is over every other, and the keys slide it in one move" {
  set_time_limit(2m)
  tab = open_row_in_13()
  tab.reload()
  tab.click("4 of hearts")
  expect tab.texts(css(".tucks button")) == ["under 6", "under 8", "under 4", "under 7", "under 7"]
  for _ in 0..2 { tab.press("shift+right") }
  expect row_shows(tab) == "4 of 4, 0 of 4, 4 of 7" and tuck_notice(tab) == ""
  tab.click("Undo")
  expect row_shows(tab) == "4 of 4, 2 of 4, 4 of 7" and tab.is_disabled("Undo")
}

test "the ends of a row keep their places in the stack once its middle has gone" {
  set_time_limit(2m)
  tab = open_row_in_13()
  tab.click("To bottom")
  tab.click("4 of hearts")
  expect tab.is_disabled("Slip under 7 of spades")
  drag(tab, Point { x: -40 }, Point { x: 10 })
  expect row_shows(tab).starts_with("4 of 4") and tuck_notice(tab) == ""
}
