import test_tabs { css, open_tab }
import ../rules/geometry { Pose }
import ../rules/pip_shapes { outline }
import ../testing/hands { drag, hold, in_sight, lies_at, mat, open_page, pose_of, status }

with test_tabs

// In the first fan, the 4♠ is on top, and the 3♦ stands upright in the middle.
const four = Pose.at(37.47, 0.38, 42)
const three = Pose.at(0, -14)
const on_the_three = Point { x: -26, y: -52 }

test "partly covered pips are ringed, and aren't counted" {
  tab = open_tab("/")
  expect in_sight(tab) == "1 0 0 4"
  expect tab.texts(css(".advice")) == ["show 2", "show 1", "not whole", "hide 4"]
  expect tab.count(css(".met")) == 0
  expect status(tab) == "3 pips are partly covered."

  // These are the 6♥'s middle left pip, and the top pips of the 3♦ and the 2♠.
  expect tab.count(css(".partial")) == 3
  for spot in ["-49.36 11.09", "0.00 -44.00", "30.82 -38.29"] {
    expect tab.count(css(".partial[transform^='translate({spot})']")) == 1
  }
}

// With the 3♦ out of the way, the A♣ shows whole.
test "a suit is right once its count is met and all of its pips are whole" {
  tab = open_tab("/")
  for key in ["3", "b", "shift+down"] { tab.press(key) }
  expect tab.texts(css(".advice")) == ["show 2", "right", "not whole", "hide 4"]
  expect tab.count(css(".met")) == 1 and tab.count(css(".met.clubs")) == 1
}

test "the counts follow a card while it's dragged" {
  tab = open_tab("/")
  hold(tab, on_the_three, on_the_three + Point { y: -30 })
  expect lies_at(tab, "3♦", Pose.at(0, -44))
  expect in_sight(tab) == "1 0 1 4"
  tab.pointer_up()
  tab.point_at(mat(), 0, 0)
  expect lies_at(tab, "3♦", Pose.at(0, -44))
}

test "a card that's pulled off the mat is marked" {
  tab = open_tab("/")
  drag(tab, four.center, Point { x: 50 })
  expect tab.count(css(".overhang")) == 0
  drag(tab, pose_of(tab, "4♠").center, Point { x: 85 })
  expect tab.count(css(".overhang")) == 1 and status(tab).starts_with("1 card is off the mat")
}

test "a knob and the wheel both spin the selected card" {
  tab = open_tab("/")
  tab.scroll_by(mat(), 0, 100)
  expect lies_at(tab, "3♦", three) and tab.count(css(".knob")) == 0
  drag(tab, on_the_three, on_the_three)
  drag(tab, Point { y: -65 }, Point { x: 60, y: -14 })
  expect lies_at(tab, "3♦", three.spun(90))
  tab.scroll_by(mat(), 0, -100)
  expect lies_at(tab, "3♦", three.spun(87))
}

test "two fingers twist a card, and an interrupted touch puts it back" {
  tab = open_page("/", has_touch_screen: true)
  tab.finger_down(mat(), 27, 0)
  tab.finger_down(mat(), 47, 0, finger: 2)
  tab.finger_move(mat(), 27, -10)
  tab.finger_move(mat(), 27, 10, finger: 2)
  expect lies_at(tab, "4♠", four.shifted(Point { x: -10 }).spun(90))
  tab.cancel_touch()
  expect lies_at(tab, "4♠", four)
}

test "a pip is drawn with the outline that it's judged by" {
  tab = open_tab("/")
  drawn = tab.attribute(css("[data-card='A♣'] .pip"), "points") else panic("the ace has no pip")
  corners = outline(:clubs).corners.map(it => "{it.x.to_fixed(2)},{it.y.to_fixed(2)}")
  expect drawn == corners.join(" ")
}

test "the selected card shows a ghost of each covered pip, and a third knob if it's buried" {
  tab = open_tab("/")
  tab.click("6 of hearts")
  expect tab.count(css(".buried-pip")) == 5 and tab.count(css(".knob")) == 3
  tab.click("To top")
  expect tab.count(css(".buried-pip")) == 0 and tab.count(css(".knob")) == 2
}

test "a right click takes no card" {
  tab = open_tab("/")
  tab.right_click(css("[data-card='4♠']"))
  expect tab.count(css(".knob")) == 0
  tab.click(css("[data-card='4♠']"))
  expect tab.count(css(".knob")) == 2
}

test "leaving the window puts back a card that's being dragged" {
  tab = open_tab("/")
  hold(tab, on_the_three, on_the_three + Point { y: 30 })
  expect lies_at(tab, "3♦", Pose.at(0, 16))
  tab.hide()
  tab.show()
  expect lies_at(tab, "3♦", three)
}
