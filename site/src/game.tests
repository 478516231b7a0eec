import test_tabs { BrowserTab, css, open_tab, role }
import ./hands { copy_answer, is_solved }
import ./rules/dealer
import ./wording

with test_tabs

fn asks_for(tab: BrowserTab) -> Text { tab.texts(css(".wanted strong")).join(" ") }

test "a solved challenge leads to the next, and Back returns" {
  tab = open_tab("/")
  expect not tab.is_visible("Next challenge")
  copy_answer(tab, campaign.numbered(1))
  tab.click("Next challenge")
  expect tab.address() == "/?challenge=2" and tab.title() == "Challenge 2 · Only These Pips"
  expect asks_for(tab) == "0 0 3 2" and not is_solved(tab) and tab.is_disabled("Undo")
  tab.back()
  expect asks_for(tab) == "3 1 0 0"
}

test "any challenge can be chosen from the list" {
  tab = open_tab("/")
  tab.click("Challenge 1")
  tab.click(css(".tile", text: "17"))
  expect asks_for(tab) == "12 12 3 0" and tab.count(css(".face")) == 6
  expect not tab.is_visible(role(:dialog))
}

test "a fresh deal has a link, which gives a friend the same challenge" {
  tab = open_tab("/")
  tab.click("Challenge 1")
  tab.click("Fresh deal: Sharp angles")
  (_, some(seed)) = tab.address().cut_text("?challenge=sharp-") else panic("no seed")
  dealt = dealer.deal(:sharp, seed.to_int() else panic("no number")) else panic("no deal")
  copy_answer(tab, dealt)
  tab.click("Dare a friend")
  expect (tab.copied() else "").ends_with(tab.address())

  friend = open_tab(tab.address(), browser: "friend")
  expect friend.is_visible("Show exactly {wording.goal(dealt.goal)}.") and not is_solved(friend)
  tab.click("Fresh deal")
  expect tab.address().contains("sharp-") and tab.address() != friend.address()
}

test "an address that names no challenge says so, and opens another" {
  tab = open_tab("/?challenge=99")
  expect tab.is_visible("There's no such challenge, so here's another.")
  expect tab.address() == "/?challenge=1" and asks_for(tab) == "3 1 0 0"
}
