import test_tabs { css, open_tab }
import ../rules/cards { Card }
import ../rules/geometry { Pose }
import ../rules/layout { Layout }
import ../testing/hands { link_to }

with test_tabs

test "a request starts with a suit that's wanted" {
  tab = open_tab("/?challenge=2")
  expect tab.is_visible("Show exactly 3 diamonds, 2 spades, no hearts and no clubs.")
}

test "a number stays on the same line as its suit" {
  tab = open_tab("/?challenge=19")
  tab.resize(each(320, 900, 1280), 800)
  expect tab.texts(css(".request span"))[1..4] == ["4 hearts,", "4 clubs,", "4 diamonds"]
  pieces = tab.bounding_boxes(css(".request span"))
  one_line = tab.bounding_box(css(".request span", text: "and")).height
  expect pieces.all(piece => piece.height.is_near(one_line, 1.0))
}

test "a screen reader is told of one club, and not of one clubs" {
  tab = open_tab("/?challenge=1")
  expect tab.texts(css(".wanted"))
    == ["3 hearts wanted", "1 club wanted", "0 diamonds wanted", "0 spades wanted"]
  tab.visit("/?challenge=13")
  expect tab.texts(css(".wanted"))[2] == "1 diamond wanted"
}

test "a screen reader is told each suit's name in the number that fits" {
  suit = each(Suit.all)
  for (rank, noun) in [(1, suit.name[..suit.name.size - 1]), (3, suit.name)] {
    hidden = [4, 5, 6, 7].map(other => Card { rank: other, suit })
    pile = Layout(hidden + [Card { rank, suit }], List.filled(5, Pose {}), allows_tucks: false)
    tab = open_tab(link_to(pile))
    expect tab.texts(css(".wanted"))[Int(suit)] == "{rank} {noun} wanted"
    expect not tab.screen().contains("1 {suit.name}")
  }
}
