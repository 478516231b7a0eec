// What a player's hands and eyes do, for the page tests.
import test_tabs { BrowserTab, css, open_blank_tab, role }
import ../rules/cards { Card }
import ../rules/challenge { Challenge }
import ../rules/code
import ../rules/geometry { Point, Pose }
import ../rules/layout { Layout }
import ./samples { card_named }
import ./saves { draft_key, progress_key, saved_draft }

// Opens the page in a browser that has this text for its progress, and this for its draft.
pub fn open_page(
  address: Str,
  save: Str? = none,
  draft: Str? = none,
  has_touch_screen: Bool = false,
  window: (Int, Int)? = none,
) -> BrowserTab {
  tab = open_blank_tab()
  if has_touch_screen { tab.add_touch_screen() }
  if window is some((width, height)) { tab.resize(width, height) }
  if save is some(text) { tab.store(:local, progress_key, text) }
  if draft is some(text) { tab.store(:local, draft_key, text) }
  tab.visit(address)
  tab
}

// Opens the draft, with its cards left like this.
pub fn open_draft(layout: Layout, has_touch_screen: Bool = false) -> BrowserTab {
  open_page("/?draft", draft: saved_draft(layout), has_touch_screen: has_touch_screen)
}

pub fn link_to(answer: Layout) -> Text { "/?challenge=own-{code.write(answer)}" }

pub fn mat() -> Text { role(:img, "The mat") }

// Where the page has drawn a card. Its transform is "translate(X Y) rotate(DEGREES)".
pub fn pose_of(tab: BrowserTab, card: Str) -> Pose {
  drawn = tab.attribute(css(".table [data-card='{card}']"), "transform") else panic("no {card}")
  numbers = drawn.replace("(", " ").replace(")", " ").words().list().filter_map(it => it.to_float())
  Pose.at(numbers[0], numbers[1], numbers[2])
}

pub fn lies_at(tab: BrowserTab, card: Str, wanted: Pose) -> Bool {
  pose = pose_of(tab, card)
  turn = (pose.degrees - wanted.degrees + 180.0).floor_mod(360.0) - 180.0
  (pose.center - wanted.center).length() < 0.5 and turn.abs() < 0.5
}

// How many of each card's pips show, such as "3 of 6".
pub fn showing(tab: BrowserTab) -> List<Text> { tab.texts(css(".showing")) }

// Where each card is drawn, and how many of its pips show.
pub fn table_of(tab: BrowserTab) -> List<Text> {
  counts = showing(tab)
  List.filled_by(counts.size, card => {
    place = tab.attribute(css("#table-outside-{card} path"), "transform") else panic("no outline")
    "{place} {counts[card]}"
  })
}

// Selects a card by its number, and slides it 10 mm with the keys.
pub fn move_a_card(tab: BrowserTab, card: Int = 3, way: Str = "down") {
  for key in ["{card}", "shift+{way}"] { tab.press(key) }
}

pub fn hold(tab: BrowserTab, from: Point, to: Point) {
  tab.point_at(mat(), from.x, from.y)
  tab.pointer_down()
  tab.point_at(mat(), to.x, to.y)
}

pub fn drag(tab: BrowserTab, from: Point, to: Point) {
  hold(tab, from, to)
  tab.pointer_up()
}

// Hearts, clubs, diamonds and spades.
pub fn in_sight(tab: BrowserTab) -> Text {
  tab.texts(css(".seen")).map(text => text.replace(" in sight", "")).join(" ")
}

pub fn request(tab: BrowserTab) -> Text { tab.texts(css(".request")).join("") }

pub fn hand_of(tab: BrowserTab) -> Text {
  List
    .filled_by(tab.count(css(".slot")), at => {
      tab.name_of(css(".slot:nth-child({at + 1}) button"))
    })
    .join(", ")
}

pub fn status(tab: BrowserTab) -> Text { tab.texts(css(".verdict")).join("") }

// What the page says that a card also had to pass.
pub fn tuck_notice(tab: BrowserTab) -> Text { tab.texts(css(".slip")).join("") }

pub fn toast_count(tab: BrowserTab) -> Int { tab.count(css(".toast")) }

// Puts a card at a pose by its knobs, and on top of the others.
pub fn lay_on_top(tab: BrowserTab, card: Card, wanted: Pose) {
  tab.click(card.name())
  tab.click("To top")
  name = card.short_name()
  drag(tab, pose_of(tab, name).center, Point {})
  knob = Point { y: -51 }
  drag(tab, pose_of(tab, name).to_table(knob), knob.turned(wanted.degrees))
  drag(tab, Point {}, wanted.center)
}

// Each card is laid upright, so many millimeters right of the mat's middle.
pub fn lay_in_a_row(tab: BrowserTab, cards: [(Str, F64)]) {
  for (name, x) in cards { lay_on_top(tab, card_named(name), Pose.at(x, 0)) }
}

// Copies a challenge's answer from the bottom up, and stops if it's solved early.
pub fn copy_answer(tab: BrowserTab, challenge: Challenge) {
  answer = challenge.answer
  for at, card in answer.cards {
    if is_solved(tab) { return }
    lay_on_top(tab, card, answer.poses[at])
  }

  for other in answer.cards_over(answer.size() - 1) {
    tab.click("Slip under {answer.cards[other].name()}")
  }
}

pub fn is_solved(tab: BrowserTab) -> Bool { status(tab) == "Solved!" }
