import test_tabs { css, open_tab }

with test_tabs

test "the page opens on the first challenge, with its cards in a fan" {
  tab = open_tab("/")
  expect tab.is_visible("Show exactly 3 hearts, 1 club, no diamonds and no spades.")
  expect tab.texts(css(".wanted strong")) == ["3", "1", "0", "0"]
  expect tab.count(css(".face")) == 5 and tab.count(css(".face .pip")) == 6 + 1 + 3 + 2 + 4
}
