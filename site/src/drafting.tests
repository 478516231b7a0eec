// Making a challenge.
import test_tabs { css, open_tab, role }
import ./rules/campaign
import ./rules/geometry { Pose }
import ./testing/hands { hand_of, lies_at, mat, move_a_card, open_draft, request, table_of }
import ./testing/samples { draft_a }
import ./testing/saves { progress_key }

with test_tabs

test "the list opens a draft, which asks for what's in sight, and has no win and no hints" {
  tab = open_tab("/")
  tab.click("Hint")
  tab.click("Challenge 1")
  tab.click("Make your own")
  expect tab.address() == "/?draft" and tab.title() == "Your draft · Only These Pips"
  expect hand_of(tab) == "5 of hearts, 4 of clubs, 3 of diamonds, ace of spades, 2 of spades"
  expect request(tab) == "Show exactly 1 heart, 1 club, no diamonds and 2 spades."
  for key in ["3", "t"] { tab.press(key) }
  expect request(tab).contains("3 diamonds")
  expect tab.count(css(".aim, .victory, .coach")) == 0
  expect not tab.is_visible("Hint") and not tab.is_visible("Answer")
  tab.back()
  expect tab.is_visible("Answer") and tab.count(css(".aim")) == 5
}

test "the draft outlasts a reload and other challenges, and leaves the progress alone" {
  tab = open_tab("/?draft")
  for key in ["3", "shift+down", "shift+e", "t"] { tab.press(key) }
  left = table_of(tab)
  expect lies_at(tab, "3♦", Pose.at(0, -4, 15)) and tab.stored(:local, progress_key) is none
  tab.visit("/?challenge=3")
  move_a_card(tab, way: "up")
  tab.reload()
  tab.click("Challenge 3")
  tab.click("Make your own")
  expect table_of(tab) == left
  tab.click("Start over")
  expect lies_at(tab, "3♦", Pose.at(0, -14)) and tab.is_disabled("Start over")
  tab.click("Undo")
  expect table_of(tab) == left
}

test "two tabs share the one draft, and a third's challenge is left alone" {
  (one, two, three) = (open_tab("/?draft"), open_tab("/?draft"), open_tab("/?challenge=1"))
  move_a_card(one)
  move_a_card(two, way: "left")
  move_a_card(three, way: "up")
  expect [one, two].all(tab => lies_at(tab, "3♦", Pose.at(-10, -4)))
  one.click("Undo")
  expect [one, two].all(tab => lies_at(tab, "3♦", Pose.at(0, -4)))
  expect lies_at(three, "3♦", Pose.at(0, -24))
}

test "a swapped card takes the old one's place, and no card can be picked twice" {
  tab = open_draft(draft_a())
  before = table_of(tab)
  expect tab.is_disabled("Swap card")
  tab.click("6 of hearts")
  tab.click("Swap card")
  expect tab.is_visible(role(:dialog, "Swap the 6 of hearts"))
  expect tab.is_visible(role(:heading, "Swap the 6 of hearts"))
  expect tab.is_disabled("Pick 4 of spades") and tab.count(css(".deck button:enabled")) == 35
  tab.click("Pick 4 of hearts")
  expect table_of(tab) == before.map(card => card.replace("3 of 6", "2 of 4"))
  expect request(tab) == "Show exactly 2 hearts, 1 club, no diamonds and no spades."
  tab.click("Undo")
  expect table_of(tab) == before
}

test "a sixth card can be added and any removed, but there's never a seventh or only four" {
  tab = open_draft(draft_a())
  five = table_of(tab)
  tab.press("1")
  expect tab.is_disabled("Remove card")
  tab.click("Add a card")
  tab.click("Pick 9 of diamonds")
  expect lies_at(tab, "9♦", Pose {}) and request(tab).contains("9 diamonds")
  expect tab.is_disabled("Add a card")
  tab.press("b")
  six = table_of(tab)
  expect six[..5] == five

  tab.click("4 of spades")
  tab.click("Remove card")
  expect table_of(tab) == six[..1] + six[2..] and tab.is_enabled("Add a card")
  tab.click("Undo")
  expect table_of(tab) == six
  for _ in 0..2 { tab.click("Undo") }
  expect table_of(tab) == five
}

test "another tab's removal of the selected card leaves this tab working" {
  one = open_draft(campaign.numbered(19).answer)
  two = open_tab("/?draft")
  for tab in [one, two] { tab.press("6") }
  one.click("Remove card")
  expect hand_of(two) == hand_of(one) and two.count(css(".knob")) == 0
  two.click("Undo")
  expect one.count(css(".slot")) == 6
}

test "the arrows find a card in the deck, passing those that are taken, and move none on the mat" {
  tab = open_draft(draft_a())
  tab.press("4")
  tab.press_in("Swap card", "enter")
  expect tab.is_focused("Pick ace of hearts")
  tab.press("down")
  expect tab.is_focused("Pick ace of diamonds")
  for key in ["right", "right", "enter"] { tab.press(key) }
  expect lies_at(tab, "4♦", Pose.at(-16, 0)) and tab.is_focused("Swap card")
}

test "tucks can be turned on and off, but not off while there's a weave, and the page says why" {
  why = "Tucks can't be turned off: no plain stack would look like this weave."
  tab = open_draft(campaign.numbered(19).answer)
  expect tab.is_checked("Allow tucks") and tab.is_disabled("Allow tucks") and tab.is_visible(why)
  for key in ["6", "t"] { tab.press(key) }
  unwoven = table_of(tab)
  expect not tab.is_visible(why)
  tab.click("Allow tucks")
  expect table_of(tab) == unwoven and not tab.is_visible(role(:group, "Tuck the selected card"))
  tab.click("Undo")
  expect tab.is_checked("Allow tucks")
  tab.click("Redo")
  tab.reload()
  expect not tab.is_checked("Allow tucks")
  tab.click("Allow tucks")
  expect tab.is_visible(role(:group, "Tuck the selected card"))
}

test "on a phone, a finger can pick a card, slide it and try the draft" {
  tab = open_draft(draft_a(), has_touch_screen: true)
  tab.resize(320, 640)
  tab.tap("Add a card")
  expect tab.is_visible(role(:heading, "Add a card"))
    and not tab.overflows_horizontally(css(".picker"))
  tab.tap("Pick 2 of clubs")
  tab.finger_down(mat(), 0, 0)
  tab.finger_move(mat(), 16, 0)
  tab.finger_up()
  tab.tap("Try it")
  expect request(tab) == "Show exactly 3 hearts, 2 clubs, no diamonds and no spades."
  expect tab.is_visible("Homemade challenge") and not tab.overflows_horizontally(css("html"))
}
