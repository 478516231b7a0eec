import test_tabs { BrowserTab, css, open_tab, role }
import ../rules/campaign
import ../rules/geometry { Point }
import ../testing/hands {
  copy_answer, drag, hand_of, hold, in_sight, is_solved, lay_in_a_row, move_a_card, open_draft,
  open_page, request, table_of, tuck_notice,
}
import ../testing/samples { draft_a }

with test_tabs

const request_a = "Show exactly 3 hearts, 1 club, no diamonds and no spades."
const hand_a = "6 of hearts, ace of clubs, 3 of diamonds, 2 of spades, 4 of spades"

fn copy_address(tab: BrowserTab) -> Text {
  tab.click("Copy link")
  (_, some(query)) = (tab.copied() else "").cut('?') else panic("no link was copied")
  expect query.size <= 200
  "/?{query}"
}

fn can_send(tab: BrowserTab) -> Bool {
  expect tab.is_enabled("Copy link") == tab.is_enabled("Try it")
  tab.is_enabled("Copy link")
}

fn swap(tab: BrowserTab, old_card: Str, new_card: Str) {
  tab.click(old_card)
  tab.click("Swap card")
  tab.click("Pick {new_card}")
}

test "a draft can be sent only while it's fair, even if only just, and its cards are put down" {
  tab = open_draft(draft_a())
  hold(tab, Point { x: 16 }, Point { x: 14 })
  expect not can_send(tab)
  tab.pointer_up()
  expect can_send(tab)
  drag(tab, Point { x: 14 }, Point { x: 7 })
  expect not can_send(tab)
  drag(tab, Point { x: 7 }, Point { x: 4 })
  expect not can_send(tab)
  drag(tab, Point { x: 4 }, Point { x: 7.75 })
  friend = open_tab(copy_address(tab), browser: "friend")
  expect request(friend) == request_a and hand_of(friend) == hand_a
}

test "Try it opens the link's challenge, and Back returns to the draft as it was" {
  tab = open_draft(draft_a())
  (link, left) = (copy_address(tab), table_of(tab))
  tab.click("Try it")
  expect tab.address() == link and tab.is_visible("Homemade challenge") and not is_solved(tab)
  move_a_card(tab)
  tab.back()
  expect table_of(tab) == left
}

test "a later change to the draft doesn't affect a link, nor a broken link the draft" {
  tab = open_draft(draft_a())
  link = copy_address(tab)
  swap(tab, "6 of hearts", "4 of hearts")
  left = table_of(tab)
  tab.visit("/?challenge=3")
  tab.reload()
  tab.visit(link[..link.size - 1])
  expect tab.is_visible("There's no such challenge, so here's another.")
  tab.visit(link)
  expect request(tab) == request_a and hand_of(tab) == hand_a
  tab.visit("/?draft")
  expect table_of(tab) == left
  expect request(tab) == "Show exactly 2 hearts, 1 club, no diamonds and no spades."
}

test "a weave that's made by hand is sent with its tucks, and its Answer's steps solve it" {
  set_time_limit(2m)
  tab = open_tab("/?draft")
  for (old_card, new_card) in [
    ("4 of clubs", "5 of clubs"),
    ("3 of diamonds", "5 of diamonds"),
    ("ace of spades", "5 of spades"),
    ("2 of spades", "10 of hearts"),
  ] {
    swap(tab, old_card, new_card)
  }

  tab.click("Add a card")
  tab.click("Pick 8 of clubs")
  tab.click("Allow tucks")
  copy_answer(tab, campaign.numbered(19))
  asked = "Show exactly 4 hearts, 4 clubs, 4 diamonds and 4 spades."
  expect request(tab) == asked and tab.is_visible("It's fair.") and tab.is_disabled("Allow tucks")

  friend = open_tab(copy_address(tab), browser: "friend")
  expect request(friend) == asked and friend.is_visible(role(:group, "Tuck the selected card"))
  friend.click("Hint")
  friend.click("Answer")
  expect friend.has_text(
    css(".coach"),
    "up: 8♣, 10♥, 5♣, 5♠, 5♥, 5♦. Then slip the 5♦ under the 5♣.",
  )
  expect friend.count(css(".coach [clip-path='url(#answer-outside-1)'] [data-card='5♦']")) == 1
  copy_answer(friend, campaign.numbered(19))
  expect is_solved(friend)
}

test "a draft can be made and sent by keys alone" {
  tab = open_tab("/")
  tab.press_in("Challenge 1", "enter")
  tab.press_in("Make your own", "enter")
  expect not can_send(tab)

  // The five cards are squared up under the 3♦, from 21° and 42° either way.
  for (card, turn, slide, places_out) in [
    ("1", "e", "right", 2), ("2", "e", "right", 1), ("4", "q", "left", 1), ("5", "q", "left", 2),
  ] {
    tab.press(card)
    for _ in 0..places_out {
      for key in ["shift+{turn}", "shift+{slide}", "shift+{slide}"] { tab.press(key) }
      for _ in 0..6 { tab.press(turn) }
    }

    if places_out == 2 { tab.press("shift+up") }
  }

  for key in ["3", "t"] { tab.press(key) }
  tab.press_in("Try it", "enter")
  expect tab.is_visible("Homemade challenge")
  expect request(tab) == "Show exactly 3 diamonds, no spades, no hearts and no clubs."
}

// The 5♥ lies on the 4♣, which is slipped over the 3♦. The ends don't touch, so it's no weave.
fn make_row(tab: BrowserTab) {
  lay_in_a_row(tab, [("A♠", -25.0), ("2♠", -25.0), ("4♣", 0.0), ("5♥", -25.0), ("3♦", 40.0)])
  tab.click("4 of clubs")
  tab.click("Slip over 3 of diamonds")
}

// This is that row as an earlier page saved it, with the 3♦ over the 5♥, which it doesn't touch.
const saved_row = `"AUAR4AHWHQAAAAAAD4A7MPAAAAAAADIDAAAAAAAAAACAP5R4AAAAAAAWBMH2AAAAAAAOKU5ZU4"`

test "a draft with a row is fair, and can be sent" {
  set_time_limit(2m)
  is_saved = each(false, true)
  tab = if is_saved { open_page("/?draft", draft: saved_row) } else { open_tab("/?draft") }
  if not is_saved {
    tab.click("Allow tucks")
    make_row(tab)
  }

  asked = "Show exactly 5 hearts, 2 clubs, 3 diamonds and no spades."
  expect tab.is_visible("It's fair.") and request(tab) == asked
  tab.click("Copy link")
  tab.click("Try it")
  expect tab.is_visible("Homemade challenge") and request(tab) == asked
  expect (tab.copied() else "").ends_with(tab.address())
}

test "a challenge that's solved by a row stays solved after a small slide" {
  set_time_limit(2m)
  code = "AUAQIAHWHQAAAAAABUAAAAAAAAAAAFQAB6QAAAAAAAPAB5R4AAAAAAA7BD3DYAAAAAACNT6L44"
  tab = open_tab("/?challenge=own-{code}")
  make_row(tab)
  expect is_solved(tab)
  drag(tab, Point { x: -25 }, Point { x: -22.7 })
  expect is_solved(tab) and in_sight(tab) == "5 2 3 0" and tuck_notice(tab) == ""
}
