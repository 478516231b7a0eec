// What a player's hands and eyes do, for the page tests.
import test_tabs { BrowserTab, css, role }
import ./rules/geometry { Point, Pose }

pub fn mat() -> Text { role(:img, "The mat") }

// Where the page has drawn a card. Its transform is "translate(X Y) rotate(DEGREES)".
pub fn pose_of(tab: BrowserTab, card: Str) -> Pose {
  drawn = tab.attribute(css(".table [data-card='{card}']"), "transform") else panic("no {card}")
  numbers = drawn.replace("(", " ").replace(")", " ").words().list().filter_map(it => it.to_float())
  Pose.at(numbers[0], numbers[1], numbers[2])
}

pub fn lies_at(tab: BrowserTab, card: Str, wanted: Pose) -> Bool {
  pose = pose_of(tab, card)
  turn = (pose.degrees - wanted.degrees + 180.0).floor_mod(360.0) - 180.0
  (pose.center - wanted.center).length() < 0.5 and turn.abs() < 0.5
}

pub fn hold(tab: BrowserTab, from: Point, to: Point) {
  tab.point_at(mat(), from.x, from.y)
  tab.pointer_down()
  tab.point_at(mat(), to.x, to.y)
}

pub fn drag(tab: BrowserTab, from: Point, to: Point) {
  hold(tab, from, to)
  tab.pointer_up()
}

// Hearts, clubs, diamonds and spades.
pub fn in_sight(tab: BrowserTab) -> Text {
  tab.texts(css(".seen")).map(text => text.replace(" in sight", "")).join(" ")
}

pub fn status(tab: BrowserTab) -> Text { tab.texts(css(".brief [role=status]")).join("") }
