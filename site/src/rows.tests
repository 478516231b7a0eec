// A tuck can leave cards in a row whose ends don't touch. That's a plain stack, and no weave.
import test_tabs { BrowserTab, css, open_tab }
import ./rules/geometry { Point }
import ./testing/hands {
  drag, in_sight, is_solved, lay_in_a_row, open_draft, open_page, request, showing, tuck_notice,
}
import ./testing/samples { tight_weave }

with test_tabs

// What shows of challenge 13's 4♥, 4♣ and 7♠.
fn row_shows(tab: BrowserTab) -> Text {
  all = showing(tab)
  "{all[0]}, {all[3]}, {all[5]}"
}

fn open_row_in_13() -> BrowserTab {
  tab = open_tab("/?challenge=13")
  lay_in_a_row(tab, [("4♣", 0.0), ("4♥", -40.0), ("7♠", 40.0)])
  tab.click("4 of clubs")
  tab.click("Slip over 7 of spades")
  tab
}

test "the top card of a row slides over the far end" {
  set_time_limit(2m)
  tab = open_row_in_13()
  if each(false, true) { tab.reload() }
  expect row_shows(tab) == "4 of 4, 2 of 4, 4 of 7"
  drag(tab, Point { x: -40 }, Point { x: -20 })
  expect row_shows(tab) == "4 of 4, 0 of 4, 4 of 7" and tuck_notice(tab) == ""
}

test "the top card of a saved row is over every other, and the keys slide it in one move" {
  set_time_limit(2m)
  tab = open_row_in_13()
  tab.reload()
  tab.click("4 of hearts")
  expect tab.texts(css(".tucks button")) == ["under 6", "under 8", "under 4", "under 7", "under 7"]
  for _ in 0..2 { tab.press("shift+right") }
  expect row_shows(tab) == "4 of 4, 0 of 4, 4 of 7" and tuck_notice(tab) == ""
  tab.click("Undo")
  expect row_shows(tab) == "4 of 4, 2 of 4, 4 of 7" and tab.is_disabled("Undo")
}

test "the ends of a row keep their places in the stack once its middle has gone" {
  set_time_limit(2m)
  tab = open_row_in_13()
  tab.click("To bottom")
  tab.click("4 of hearts")
  expect tab.is_disabled("Slip under 7 of spades")
  drag(tab, Point { x: -40 }, Point { x: 10 })
  expect row_shows(tab).starts_with("4 of 4") and tuck_notice(tab) == ""
}

fn make_row(tab: BrowserTab) {
  lay_in_a_row(tab, [("A♠", -25.0), ("2♠", -25.0), ("4♣", 0.0), ("5♥", -25.0), ("3♦", 40.0)])
  tab.click("4 of clubs")
  tab.click("Slip over 3 of diamonds")
}

// This is that row as an earlier page saved it, with the 3♦ over the 5♥, which it doesn't touch.
const saved_row = `"AUAR4AHWHQAAAAAAD4A7MPAAAAAAADIDAAAAAAAAAACAP5R4AAAAAAAWBMH2AAAAAAAOKU5ZU4"`

test "a draft with a row is fair, and can be sent" {
  set_time_limit(2m)
  is_saved = each(false, true)
  tab = if is_saved { open_page("/?draft", draft: saved_row) } else { open_tab("/?draft") }
  if not is_saved {
    tab.click("Allow tucks")
    make_row(tab)
  }

  asked = "Show exactly 5 hearts, 2 clubs, 3 diamonds and no spades."
  expect tab.is_visible("It's fair.") and request(tab) == asked
  tab.click("Copy link")
  tab.click("Try it")
  expect tab.is_visible("Homemade challenge") and request(tab) == asked
  expect (tab.copied() else "").ends_with(tab.address())
}

test "a challenge that's solved by a row stays solved after a small slide" {
  set_time_limit(2m)
  code = "AUAQIAHWHQAAAAAABUAAAAAAAAAAAFQAB6QAAAAAAAPAB5R4AAAAAAA7BD3DYAAAAAACNT6L44"
  tab = open_tab("/?challenge=own-{code}")
  make_row(tab)
  expect is_solved(tab)
  drag(tab, Point { x: -25 }, Point { x: -22.7 })
  expect is_solved(tab) and in_sight(tab) == "5 2 3 0" and tuck_notice(tab) == ""
}

test "a real weave's hole still needs room" {
  (distance, is_fair) = each((33.0, false), (35.0, true))
  tab = open_draft(tight_weave(distance))
  expect tab.is_visible("It's fair.") == is_fair
  expect tab.is_visible("A weave's hole is too small.") == not is_fair
  expect request(tab) == "Show exactly 1 heart, 1 club, 1 diamond and no spades."
}
