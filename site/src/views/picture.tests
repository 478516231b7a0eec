// What the player sees has to be what's judged.
import test_tabs { BoundingBox, BrowserTab, css, open_tab }
import ../rules/campaign
import ../rules/cards { Rank }
import ../rules/footprint { Footprint }
import ../rules/geometry { Pose }
import ../rules/pip_shapes { outline }
import ./tracing { Outline, numbers, read, trace_path, trace_polygon }

with test_tabs

fn face(name: Str) -> Text { ".table [data-card='{name}']" }
fn pip(name: Str, at: Int) -> Text { "{face(name)} .pip:nth-of-type({at + 1})" }

// Whether this goes once round a poker card's edge, at this depth inside it. That's 63 by 88 mm,
// less what corners of 3.5 mm take off.
fn is_card_edge(drawn: Outline, pose: Pose, depth: F64) -> Bool {
  (width, height, radius) = (63.0 - 2.0 * depth, 88.0 - 2.0 * depth, 3.5 - depth)
  [edge] = drawn.loops else return false
  edge.area().is_near(width * height - 0.8584 * radius * radius, 0.2)
    and edge.corners.all(point => (Footprint { pose }).distance_to(point).is_near(-depth, 0.02))
}

test "a card is drawn, and hides those beneath it, up to the edge that's judged" {
  tab = open_tab("/?challenge=13")
  layout = campaign.numbered(13).start
  for card, pose in layout.poses {
    name = layout.cards[card].short_name()
    (paper, clip) = ("{face(name)} .paper", "#table-outside-{card} path")
    half_stroke = numbers(read(tab, paper, "stroke-width"))[0] / 2.0
    expect is_card_edge(trace_path(tab, paper).moved_by(tab, face(name)), pose, half_stroke)

    // The clip is a large square, with a hole where the card is.
    [_, hole] = trace_path(tab, clip).moved_by(tab, clip).loops else panic("no square and hole")
    expect is_card_edge(Outline { loops: [hole] }, pose, 0.0)
    expect read(tab, clip, "clip-rule") == "evenodd"
  }
}

// These are worked out by hand, as "x y" from the card's center, in rows from the top.
table usual_pattern(rank: Rank) -> Str {
  1    => "0 0"
  2    => "0 -30, 0 30"
  3    => "0 -30, 0 0, 0 30"
  4    => "-16 -30, 16 -30, -16 30, 16 30"
  5    => "-16 -30, 16 -30, 0 0, -16 30, 16 30"
  6    => "-16 -30, 16 -30, -16 0, 16 0, -16 30, 16 30"
  7    => "-16 -30, 16 -30, 0 -15, -16 0, 16 0, -16 30, 16 30"
  8    => "-16 -30, 16 -30, 0 -15, -16 0, 16 0, 0 15, -16 30, 16 30"
  9    => "-16 -30, 16 -30, -16 -10, 16 -10, 0 0, -16 10, 16 10, -16 30, 16 30"
  else => "-16 -30, 16 -30, 0 -20, -16 -10, 16 -10, -16 10, 16 10, 0 20, -16 30, 16 30"
}

// Between them, these three hands have every rank and every suit.
test "each pip is drawn at its usual place, which is where it's judged, and in its suit's shape" {
  number = each(1, 7, 14)
  tab = open_tab("/?challenge={number}")
  for card in campaign.numbered(number).start.cards {
    name = card.short_name()
    expect tab.count(css("{face(name)} .pip")) == card.rank
    expect tab.texts(css("{face(name)} .index")) == [card.index(), card.index()]
    var places = List<(F64, F64)>()
    for at, judged in card.pips() {
      [x, y, degrees] = numbers(read(tab, pip(name, at), "transform")) else panic("no pose")
      expect (Point { x, y } - judged.center).length() < 0.01 and degrees == judged.degrees
      expect degrees == if y > 0.0 { 180.0 } else { 0.0 }
      places.push((y, x))

      (drawn, shape) = (trace_polygon(tab, pip(name, at)).points(), outline(card.suit).corners)
      expect drawn.size == shape.size
      for corner, point in drawn { expect (point - shape[corner]).length() < 0.01 }
    }

    in_rows = places.sorted_by(((y, x)) => y * 100.0 + x).map(((y, x)) => "{x} {y}")
    expect in_rows.join(", ") == usual_pattern(card.rank)
  }
}

test "the mat is drawn 192 mm across, and a card is marked from its rim outward" {
  tab = open_tab("/")
  expect read(tab, ".table .binding", "r") == "96"
  marked = trace_path(tab, "#off-the-mat path")
  [_, rim] = marked.loops else panic("no square and hole")
  expect rim.corners.all(point => point.length().is_near(96.0, 0.01))
  expect not marked.has(Point {}) and marked.has(Point { x: 97 }) and marked.has(Point { y: -150 })
  expect read(tab, "#off-the-mat path", "clip-rule") == "evenodd"
}

// Whether a box on the screen has this center and size on the table, which is 212 mm across.
fn measures(tab: BrowserTab, box: BoundingBox, center: Point, width: F64, height: F64) -> Bool {
  table = tab.bounding_box(css(".table"))
  scale = 212.0 / table.width
  corner = Point { x: box.x - table.x, y: box.y - table.y } * scale - Point { x: 106, y: 106 }
  size = Point { x: box.width, y: box.height } * scale
  (corner + size / 2.0 - center).length() < 0.05
    and (size - Point { x: width, y: height }).length() < 0.05
}

// This is after the style sheets, and any transform further out, have had their say. The 3♦ stands
// upright, 14 mm above the middle. A box leaves out the line round the card.
test "the mat, a card and its pips are to scale on the screen" {
  (width, height) = each((390, 740), (1366, 700))
  tab = open_tab("/")
  tab.resize(width, height)
  expect measures(tab, tab.bounding_box(css(".table .binding")), Point {}, 192, 192)
  expect measures(tab, tab.bounding_box(css("{face("3♦")} .paper")), Point { y: -14 }, 62.7, 87.7)
  for at, y in [-44.0, -14.0, 16.0] {
    expect measures(tab, tab.bounding_box(css(pip("3♦", at))), Point { y }, 10, 12.8)
  }
}
