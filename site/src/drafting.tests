// Making a challenge.
import test_tabs { BrowserTab, css, open_blank_tab, open_tab }
import ./hands { hand_of, lies_at, request, table_of }
import ./rules/geometry { Pose }

with test_tabs

test "the list opens a draft, which asks for what's in sight, and has no win and no hints" {
  tab = open_tab("/")
  tab.click("Hint")
  tab.click("Challenge 1")
  tab.click("Make your own")
  expect tab.address() == "/?draft" and tab.title() == "Your draft · Only These Pips"
  expect hand_of(tab) == "5 of hearts, 4 of clubs, 3 of diamonds, ace of spades, 2 of spades"
  expect request(tab) == "Show exactly 1 heart, 1 club, no diamonds and 2 spades."
  for key in ["3", "t"] { tab.press(key) }
  expect request(tab).contains("3 diamonds")
  expect tab.count(css(".aim, .victory, .coach")) == 0
  expect not tab.is_visible("Hint") and not tab.is_visible("Answer")
  tab.back()
  expect tab.is_visible("Answer") and tab.count(css(".aim")) == 5
}

test "the draft outlasts a reload and other challenges, and leaves the progress alone" {
  tab = open_tab("/?draft")
  for key in ["3", "shift+down", "shift+e", "t"] { tab.press(key) }
  left = table_of(tab)
  expect lies_at(tab, "3♦", Pose.at(0, -4, 15)) and tab.stored(:local, "only-these-pips") is none
  tab.visit("/?challenge=3")
  for key in ["3", "shift+up"] { tab.press(key) }
  tab.reload()
  tab.click("Challenge 3")
  tab.click("Make your own")
  expect table_of(tab) == left
  tab.click("Start over")
  expect lies_at(tab, "3♦", Pose.at(0, -14)) and tab.is_disabled("Start over")
  tab.click("Undo")
  expect table_of(tab) == left
}

test "two tabs share the one draft, and a third's challenge is left alone" {
  (one, two, three) = (open_tab("/?draft"), open_tab("/?draft"), open_tab("/?challenge=1"))
  for key in ["3", "shift+down"] { one.press(key) }
  for key in ["3", "shift+left"] { two.press(key) }
  for key in ["3", "shift+up"] { three.press(key) }
  expect [one, two].all(tab => lies_at(tab, "3♦", Pose.at(-10, -4)))
  one.click("Undo")
  expect [one, two].all(tab => lies_at(tab, "3♦", Pose.at(0, -4)))
  expect lies_at(three, "3♦", Pose.at(0, -24))
}

test "a draft that can't be read is reported once" {
  notice = "Your draft couldn't be read, so it starts afresh."
  tab = open_blank_tab()
  tab.store(:local, "only-these-pips-draft", each(`"AUAB`, `"AUAB"`))
  tab.visit("/?draft")
  expect tab.is_visible(notice) and tab.count(css(".toast")) == 1 and tab.count(css(".face")) == 5
  tab.reload()
  expect not tab.is_visible(notice)
}
