// What outlasts a reload, and what tabs share. Damaged saves are in damage.tests.
import random
import test_tabs { css, open_tab, role }
import ./rules/campaign
import ./rules/geometry { Point, Pose }
import ./testing/hands { copy_answer, hold, lies_at, move_a_card, open_page, showing, table_of }
import ./testing/saves { attempt, save_of }

with test_tabs

test "a deal's cards and hints are still there after another deal has been played" {
  tab = open_tab("/?challenge=gentle-1")
  for key in ["3", "shift+down", "t"] { tab.press(key) }
  tab.click("Hint")
  left = table_of(tab)
  tab.visit("/?challenge=gentle-2")
  move_a_card(tab)
  tab.back()
  expect table_of(tab) == left and tab.count(css(".aim")) == 5
}

test "a reload keeps the cards and the hints, and the bare address goes back to them" {
  tab = open_tab("/?challenge=7")
  for key in ["3", "shift+down", "shift+e", "t"] { tab.press(key) }
  tab.click("Hint")
  tab.visit("/")
  expect tab.address() == "/?challenge=7" and lies_at(tab, "9♣", Pose.at(0, -4, 15))
  expect showing(tab)[2] == "9 of 9" and tab.count(css(".aim")) == 5
}

test "the list shows what's solved, with a star if no hint was taken" {
  set_time_limit(2m)
  tab = open_tab("/")
  copy_answer(tab, campaign.numbered(1))
  expect tab.texts(css(".star")) == ["This challenge has its star."]
  tab.click("Next challenge")
  tab.click("Hint")
  copy_answer(tab, campaign.numbered(2))
  expect tab.texts(css(".star")) == ["No star, since you took a hint."]
  tab.click("Start over")
  tab.reload()
  tab.click("Challenge 2")
  expect ["1, solved without a hint", "2, solved", "3, not solved"].all(it => tab.is_visible(it))
  expect tab.is_visible("2 of 24 solved. A star means without a hint.")
}

// This is how the first version of the page wrote them.
test "stars, hints and cards that were saved before are still read" {
  cards = ["[1,2,3,4]", "[2,3,4]", "[3,4]", "[4]", "[]"].map(under => {
    `{"x":12.5,"y":-3,"degrees":40,"under":` + under + "}"
  })

  first = attempt("picture", "unaided")
  second = attempt("counts", "helped", cards: "[{cards.join(",")}]")
  tab = open_page("/?challenge=2", save: save_of([("1", first), ("2", second)], last_played: "2"))
  expect lies_at(tab, "5♦", Pose.at(12.5, -3, 40)) and tab.count(css(".aim")) == 5
  tab.click("Challenge 2")
  expect ["1, solved without a hint", "2, solved", "3, not solved"].all(it => tab.is_visible(it))
}

test "two tabs keep each other's work" {
  (one, two) = (open_tab("/?challenge=1"), open_tab("/?challenge=7"))
  one.press("3")
  two.press("3")
  one.press("shift+down")
  two.press("shift+up")
  one.press("shift+left")
  one.reload()
  two.reload()
  expect lies_at(one, "3♦", Pose.at(-10, -4)) and lies_at(two, "9♣", Pose.at(0, -24))
}

test "a hint in a tab that was left open doesn't undo the moves made in another" {
  (one, two) = (open_tab("/?challenge=1"), open_tab("/?challenge=1"))
  move_a_card(one)
  one.close()
  two.click("Hint")
  two.reload()
  expect lies_at(two, "3♦", Pose.at(0, -4))
}

test "Undo brings back what another tab's moves replaced, and Redo returns to those" {
  (one, two) = (open_tab("/?challenge=1"), open_tab("/?challenge=1"))
  move_a_card(one)
  for key in ["3", "shift+left", "t", "shift+e"] { two.press(key) }
  one.click("Undo")
  expect [one, two].all(tab => lies_at(tab, "3♦", Pose.at(0, -4)))
  one.click("Redo")
  expect [one, two].all(tab => lies_at(tab, "3♦", Pose.at(-10, -4, 15)))
}

test "a move in another challenge leaves this tab's drag and its Redo alone" {
  (one, two) = (open_tab("/?challenge=1"), open_tab("/?challenge=7"))
  for key in ["3", "shift+q", "t", "ctrl+z"] { one.press(key) }
  hold(one, Point { x: 50 }, Point { x: 30 })
  held = table_of(one)
  move_a_card(two)
  expect table_of(one) == held and one.is_enabled("Redo")
}

const puzzles: List<Text> = ["1", "19", "gentle-1"]

test "every tab shows a puzzle's cards and hints as they were last left, in whichever tab" {
  set_time_limit(2m)
  var rng = random.new(each(0..6))
  tabs = [open_tab("/?challenge=1"), open_tab("/?challenge=1")]
  var tables = Map<Text, List<Text>>(), hinted = Set<Text>()
  for _ in 0..25 {
    tab = tabs[rng.below(2)]
    match rng.below(6) {
      0 => tab.visit("/?challenge={puzzles[rng.below(3)]}")
      1 => if tab.is_visible("Hint") {
        tab.click("Hint")
        hinted.add(tab.address())
      }
      else => {
        tab.press("{rng.between(1, 5)}")
        tab.press(["shift+up", "shift+e", "t", "b", "ctrl+z", "ctrl+shift+z"][rng.below(6)])
        tables[tab.address()] = table_of(tab)
      }
    }

    for seen in tabs {
      expect table_of(seen) == tables.get_or_insert(seen.address(), table_of(seen))
      expect (seen.count(css(".aim")) > 0) == hinted.has(seen.address())
    }
  }
}

test "a hint in one tab costs the star in another, and stays taken" {
  set_time_limit(2m)
  (one, two) = (open_tab("/?challenge=1"), open_tab("/?challenge=1"))
  one.click("Hint")
  one.click("Answer")
  copy_answer(two, campaign.numbered(1))
  two.click("Challenge 1")
  expect two.is_visible("1, solved") and not two.is_visible("1, solved without a hint")
  one.reload()
  one.click("Start over")
  expect one.is_visible(role(:img, "One answer"))
}

test "a star outlasts a later hint, and a move in a tab that was opened before it" {
  set_time_limit(2m)
  (one, two) = (open_tab("/?challenge=1"), open_tab("/?challenge=1"))
  copy_answer(two, campaign.numbered(1))
  move_a_card(one)
  one.click("Hint")
  one.click("Undo")
  expect one.is_visible("This challenge has its star.")
  one.reload()
  one.click("Challenge 1")
  expect one.is_visible("1, solved without a hint")
}

test "a hint that couldn't be saved still costs the star" {
  set_time_limit(2m)
  tab = open_tab("/?challenge=1")
  tab.set_storage_full(true)
  tab.click("Hint")
  tab.click("Challenge 1")
  tab.click(css(".tile", text: "2"))
  tab.set_storage_full(false)
  tab.back()
  copy_answer(tab, campaign.numbered(1))
  tab.click("Challenge 1")
  expect tab.is_visible("1, solved") and not tab.is_visible("1, solved without a hint")
}

test "the game goes on if nothing can be saved" {
  tab = open_tab("/")
  tab.set_storage_full(true)
  move_a_card(tab)
  expect lies_at(tab, "3♦", Pose.at(0, -4))
}
