// Going from one challenge to another, and what each address opens.
import test_tabs { BrowserTab, css, open_tab, role }
import ./rules/campaign
import ./rules/dealer
import ./testing/hands { copy_answer, is_solved, open_page, toast_count }
import ./testing/saves { attempt, save_of }
import ./wording

with test_tabs

fn asks_for(tab: BrowserTab) -> Text { tab.texts(css(".wanted strong")).join(" ") }

test "a solved challenge leads to the next, and Back returns" {
  set_time_limit(2m)
  tab = open_tab("/")
  expect not tab.is_visible("Next challenge")
  copy_answer(tab, campaign.numbered(1))
  tab.click("Next challenge")
  expect tab.address() == "/?challenge=2" and tab.title() == "Challenge 2 · Only These Pips"
  expect asks_for(tab) == "0 0 3 2" and not is_solved(tab) and tab.is_disabled("Undo")
  tab.back()
  expect asks_for(tab) == "3 1 0 0" and is_solved(tab)
}

test "the last challenge leads to a fresh deal of its chapter" {
  set_time_limit(2m)
  tab = open_tab("/?challenge=24")
  copy_answer(tab, campaign.numbered(24))
  expect tab.texts(css(".victory button")) == ["Fresh deal", "Dare a friend"]
  tab.click("Fresh deal")
  expect tab.address().strip_prefix("/?challenge=woven-")?.parse_digits(10) is not none
  expect tab.texts(css(".masthead small")) == ["Woven"]
}

test "any challenge can be chosen from the list" {
  tab = open_tab("/")
  tab.click("Challenge 1")
  tab.click(css(".tile", text: "17"))
  expect asks_for(tab) == "12 12 3 0" and tab.count(css(".face")) == 6
  expect not tab.is_visible(role(:dialog))
}

test "a fresh deal has a link, which gives a friend the same challenge" {
  set_time_limit(2m)
  tab = open_tab("/")
  tab.click("Challenge 1")
  tab.click("Fresh deal: Sharp angles")
  (_, some(seed)) = tab.address().cut_text("?challenge=sharp-") else panic("no seed")
  dealt = dealer.deal(:sharp, seed.to_int() else panic("no number")) else panic("no deal")
  copy_answer(tab, dealt)
  expect tab.count(css(".star")) == 0
  tab.click("Dare a friend")
  expect (tab.copied() else "").ends_with(tab.address())

  friend = open_tab(tab.address(), browser: "friend")
  expect friend.is_visible(wording.request(dealt.goal).join(" ")) and not is_solved(friend)
  tab.click("Fresh deal")
  expect tab.address().contains("sharp-") and tab.address() != friend.address()
}

test "an address that names no challenge says so, and opens another" {
  tab = open_tab("/?challenge=99")
  expect tab.is_visible("There's no such challenge, so here's another.")
  expect tab.address() == "/?challenge=1" and asks_for(tab) == "3 1 0 0"
}

test "an address that names both the draft and a challenge goes by the challenge" {
  tab = open_tab("/?draft&challenge=3")
  expect tab.is_visible("Challenge 3") and toast_count(tab) == 0
  tab.visit("/?draft&challenge=99")
  expect tab.is_visible("There's no such challenge, so here's another.")
  expect tab.is_visible("Challenge 1")
}

test "once all 24 are solved, the bare address opens the last" {
  ticks = List.filled_by(24, at => ("{at + 1}", attempt("counts", "helped")))
  tab = open_page("/", save: save_of(ticks, last_played: "5"))
  expect tab.address() == "/?challenge=24" and toast_count(tab) == 0
  tab.click("Challenge 24")
  expect tab.is_visible("24 of 24 solved. A star means without a hint.")
}
