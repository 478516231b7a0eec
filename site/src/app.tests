import test_tabs { css, open_tab, role }
import ./rules/campaign
import ./rules/geometry { Point, Pose }
import ./testing/hands { copy_answer, drag, hold, in_sight, is_solved, lies_at, showing, status }

with test_tabs

test "the page opens on the first challenge, with its cards in a fan" {
  tab = open_tab("/")
  expect tab.is_visible("Show exactly 3 hearts, 1 club, no diamonds and no spades.")
  expect tab.texts(css(".wanted strong")) == ["3", "1", "0", "0"]
  expect tab.count(css(".face")) == 5 and tab.count(css(".face .pip")) == 6 + 1 + 3 + 2 + 4
}

test "the keys that README.md gives solve challenge 1, and earn its star" {
  tab = open_tab("/?challenge=1")
  for key in ["5"] + List.filled(6, "shift+left") { tab.press(key) }
  for key in ["4"] + List.filled(3, "shift+left") { tab.press(key) }
  for key in ["1", "shift+e", "t", "2", "shift+right"] { tab.press(key) }
  expect not is_solved(tab) and showing(tab)[0] == "6 of 6"
  tab.press("t")
  expect is_solved(tab) and tab.is_visible("This challenge has its star.")
}

test "a layout is solved when the card is put down, and only while it stays right" {
  set_time_limit(2m)
  tab = open_tab("/")
  copy_answer(tab, campaign.numbered(1))
  expect is_solved(tab) and in_sight(tab) == "3 1 0 0"
  expect tab.count(css(".ripple")) == 4 and tab.count(css(".knob")) == 0

  hold(tab, Point { x: -40 }, Point { x: -45 })
  expect status(tab) == "That's it. Let go!"
  tab.pointer_up()
  expect is_solved(tab)

  drag(tab, Point { x: -45 }, Point { x: -56 })
  expect in_sight(tab) == "3 1 0 0" and status(tab) == "3 pips are partly covered."
  drag(tab, Point { x: -45 }, Point { x: -58 })
  expect in_sight(tab) == "6 1 0 0" and status(tab) == "Every pip is whole. Now match the counts."
}

test "the buttons restack and spin the selected card, and take that back" {
  tab = open_tab("/")
  expect showing(tab) == ["1 of 6", "0 of 1", "0 of 3", "0 of 2", "4 of 4"]
  expect ["To top", "Spin left", "Undo", "Redo", "Start over"].all(it => tab.is_disabled(it))
  tab.click("6 of hearts")
  tab.click("To top")
  expect showing(tab)[0] == "6 of 6"
  tab.click("To bottom")
  expect showing(tab)[0] == "1 of 6"
  tab.click("Undo")
  expect showing(tab)[0] == "6 of 6"

  tab.click("3 of diamonds")
  tab.click("Spin right")
  tab.click("Spin right")
  tab.click("Spin left")
  expect lies_at(tab, "3♦", Pose.at(0, -14, 5))
  tab.click("Start over")
  expect lies_at(tab, "3♦", Pose.at(0, -14)) and in_sight(tab) == "1 0 0 4"
}

test "the keys select, slide, spin and restack" {
  tab = open_tab("/")
  for key in [
    "right", "3", "6", "right", "right", "left", "shift+down", "up", "shift+e", "q", "t",
  ] {
    tab.press(key)
  }

  expect lies_at(tab, "3♦", Pose.at(1, -5, 14)) and showing(tab)[2] == "3 of 3"
  tab.press("ctrl+z")
  tab.press("ctrl+z")
  expect lies_at(tab, "3♦", Pose.at(0, -14))
  tab.press("ctrl+shift+z")
  expect lies_at(tab, "3♦", Pose.at(1, -5, 14))
}

test "Undo brings back a win that was made with the keys and then spoiled" {
  set_time_limit(2m)
  tab = open_tab("/")
  copy_answer(tab, campaign.numbered(1))
  drag(tab, Point { x: -40 }, Point { x: -55 })
  tab.press("shift+right")
  expect is_solved(tab)
  tab.press("1")
  tab.press("shift+left")
  expect not is_solved(tab)
  tab.click("Undo")
  expect is_solved(tab)
}

test "the keys can go on sliding a card of a solved layout" {
  set_time_limit(2m)
  tab = open_tab("/")
  copy_answer(tab, campaign.numbered(1))
  for key in ["1", "left", "left", "left"] { tab.press(key) }
  expect lies_at(tab, "6♥", Pose.at(-19, 0))
}

test "Escape puts back a card that's being dragged" {
  tab = open_tab("/")
  hold(tab, Point { x: -26, y: -52 }, Point { x: -26, y: -22 })
  tab.press("escape")
  tab.pointer_up()
  expect lies_at(tab, "3♦", Pose.at(0, -14)) and tab.is_disabled("Undo")
}

test "Escape lets go of the selected card, and the arrows then leave it alone" {
  tab = open_tab("/?challenge=1")
  for key in ["3", "shift+down", "escape", "shift+down"] { tab.press(key) }
  expect lies_at(tab, "3♦", Pose.at(0, -4))
  expect tab.count(css(".slot [aria-pressed='true'], .knob")) == 0
  expect tab.is_disabled("To top") and tab.is_enabled("Undo")
}

test "the help lists the keys, which leave the cards alone while it's open" {
  tab = open_tab("/")
  tab.press("3")
  tab.click("How to play")
  expect tab.has_text(role(:dialog), "Spin right") and tab.is_visible("Making your own")
  tab.press("shift+down")
  tab.press("escape")
  expect not tab.is_visible(role(:dialog)) and lies_at(tab, "3♦", Pose.at(0, -14))
}

test "the page fits a phone and a laptop, with the whole mat in view" {
  (width, height) = each((320, 640), (390, 740), (844, 390), (820, 1100), (1366, 700))
  tab = open_tab("/?challenge=17")
  tab.resize(width, height)
  expect not tab.overflows_horizontally(css("html"))
  table = tab.bounding_box(css(".table"))
  expect table.width >= 280.0 and table.height.is_near(table.width, 1.0)
  expect table.y >= 0.0 and table.y + table.height <= F64(height) + 1.0
}

test "nothing that can be clicked or typed breaks the page" {
  set_time_limit(2m)
  tab = open_tab(each("/?challenge=1", "/?challenge=19", "/?draft"))
  tab.run_random_steps(80)
}
