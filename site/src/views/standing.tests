import test_tabs { BrowserTab, css }
import ../rules/geometry { Point }
import ../testing/hands { drag, hold, open_draft, request }
import ../testing/samples { draft_a, tight_weave, upright }

with test_tabs

fn standing(tab: BrowserTab) -> Text { tab.texts(css(".standing strong, .reason")).join(" ") }

// The marks on the mat: off it, near the rim, partly covered, near an edge and round a tight hole.
fn marks(tab: BrowserTab) -> List<Int> {
  [".overhang", ".near-rim", ".partial", ".near-edge", ".tight-hole"].map(mark => {
    tab.count(css(".table {mark}"))
  })
}

test "pips that are near an edge are marked, and differently once they're partly covered" {
  tab = open_draft(draft_a())
  asked = "Show exactly 3 hearts, 1 club, no diamonds and no spades."
  expect standing(tab) == "It's fair." and marks(tab) == [0, 0, 0, 0, 0] and request(tab) == asked

  drag(tab, Point { x: 16 }, Point { x: 7 })
  expect standing(tab) == "It isn't fair yet. 3 pips are too near an edge."
  expect marks(tab) == [0, 0, 0, 3, 0] and request(tab) == asked
  for y in ["-30.00", "0.00", "30.00"] {
    expect tab.count(css(".near-edge[transform^='translate(-32.00 {y})']")) == 1
  }

  drag(tab, Point { x: 7 }, Point { x: 4 })
  expect standing(tab) == "It isn't fair yet. 3 pips are partly covered."
  expect marks(tab) == [0, 0, 3, 0, 0]
  drag(tab, Point { x: 4 }, Point { x: 7.75 })
  expect standing(tab) == "It's fair." and request(tab) == asked
}

test "a card that's too near the rim is marked, and so is one that's off the mat" {
  tab = open_draft(draft_a(six: -54.0))
  expect standing(tab) == "It isn't fair yet. 1 card is too near the rim."
  expect marks(tab) == [0, 1, 0, 0, 0]
  expect tab.attribute(css(".near-rim"), "transform") == "translate(-54.00 0.00) rotate(0.00)"
  for key in ["4", "right", "right", "right"] { tab.press(key) }
  expect standing(tab) == "It's fair."
  expect request(tab) == "Show exactly 6 hearts, 1 club, no diamonds and no spades."
  drag(tab, Point { x: -51 }, Point { x: -80 })
  expect standing(tab) == "It isn't fair yet. 1 card is off the mat."
    and marks(tab) == [1, 0, 0, 0, 0]
}

test "a draft that the fan would solve isn't fair, and has no mark" {
  tab = open_draft(upright([("A♥", 0.0), ("A♣", 0.0), ("A♦", 0.0), ("A♠", 0.0), ("2♠", 0.0)]))
  expect standing(tab) == "It isn't fair yet. The starting fan would already solve it."
  expect marks(tab) == [0, 0, 0, 0, 0]
  expect request(tab) == "Show exactly 2 spades, no hearts, no clubs and no diamonds."
  tab.click("ace of spades")
  tab.click("To top")
  expect standing(tab) == "It's fair."
  expect request(tab) == "Show exactly 1 spade, no hearts, no clubs and no diamonds."
}

test "the cards round a hole that's too small are marked" {
  tab = open_draft(tight_weave(33.0))
  expect standing(tab) == "It isn't fair yet. A weave's hole is too small."
  expect marks(tab) == [0, 0, 0, 0, 3]
}

test "every reason is given at once, and the mat stays put as they come" {
  (width, height) = each((320, 640), (390, 740), (844, 390), (1366, 700))
  tab = open_draft(draft_a())
  tab.resize(width, height)
  mat = tab.bounding_box(css(".table"))
  expect mat.width >= 280.0 and mat.y >= 0.0 and mat.y + mat.height <= F64(height) + 1.0
  drag(tab, Point { x: -40 }, Point { x: -78 })
  drag(tab, Point { x: 16 }, Point { x: 85 })
  hold(tab, Point { x: 16 }, Point { x: 30, y: 7 })
  expect tab.texts(css(".reason")) == [
    "1 card is off the mat.",
    "1 card is too near the rim.",
    "2 pips are partly covered.",
    "1 pip is too near an edge.",
  ]

  expect tab.bounding_box(css(".table")) == mat and not tab.overflows_horizontally(css("html"))
}

test "a real weave's hole still needs room" {
  (distance, is_fair) = each((33.0, false), (35.0, true))
  tab = open_draft(tight_weave(distance))
  expect tab.is_visible("It's fair.") == is_fair
  expect tab.is_visible("A weave's hole is too small.") == not is_fair
  expect request(tab) == "Show exactly 1 heart, 1 club, 1 diamond and no spades."
}
