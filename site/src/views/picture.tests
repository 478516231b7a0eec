// What the player sees has to be what's judged.
import json
import test_tabs { BoundingBox, BrowserTab, css, open_tab }
import ../play/hints { Hinting }
import ../play/progress { Progress }
import ../rules/campaign { Number }
import ../rules/cards { Card, Rank, Suit }
import ../rules/footprint { Footprint }
import ../rules/geometry { Pose }
import ../rules/pip_shapes { outline }
import ../rules/stacking { Stacking }
import ../testing/hands { in_sight, is_solved, open_page, showing }
import ../testing/tracing { Outline, numbers, read, trace_path, trace_polygon }

with test_tabs

fn face(name: Str) -> Text { ".table [data-card='{name}']" }
fn pip(name: Str, at: Int) -> Text { "{face(name)} .pip:nth-of-type({at + 1})" }

// Whether this goes once round a poker card's edge, at this depth inside it. That's 63 by 88 mm,
// less what corners of 3.5 mm take off.
fn is_card_edge(drawn: Outline, pose: Pose, depth: F64) -> Bool {
  (width, height, radius) = (63.0 - 2.0 * depth, 88.0 - 2.0 * depth, 3.5 - depth)
  [edge] = drawn.loops else return false
  edge.area().is_near(width * height - 0.8584 * radius * radius, 0.2)
    and edge.corners.all(point => (Footprint { pose }).distance_to(point).is_near(-depth, 0.02))
}

test "a card is drawn, and hides those beneath it, up to the edge that's judged" {
  tab = open_tab("/?challenge=13")
  layout = campaign.numbered(13).start
  for card, pose in layout.poses {
    name = layout.cards[card].short_name()
    (paper, clip) = ("{face(name)} .paper", "#table-outside-{card} path")
    half_stroke = numbers(read(tab, paper, "stroke-width"))[0] / 2.0
    expect is_card_edge(trace_path(tab, paper).moved_by(tab, face(name)), pose, half_stroke)

    // The clip is a large square, with a hole where the card is.
    [_, hole] = trace_path(tab, clip).moved_by(tab, clip).loops else panic("no square and hole")
    expect is_card_edge(Outline { loops: [hole] }, pose, 0.0)
    expect read(tab, clip, "clip-rule") == "evenodd"
  }
}

// These are worked out by hand, as "x y" from the card's center, in rows from the top.
table usual_pattern(rank: Rank) -> Str {
  1    => "0 0"
  2    => "0 -30, 0 30"
  3    => "0 -30, 0 0, 0 30"
  4    => "-16 -30, 16 -30, -16 30, 16 30"
  5    => "-16 -30, 16 -30, 0 0, -16 30, 16 30"
  6    => "-16 -30, 16 -30, -16 0, 16 0, -16 30, 16 30"
  7    => "-16 -30, 16 -30, 0 -15, -16 0, 16 0, -16 30, 16 30"
  8    => "-16 -30, 16 -30, 0 -15, -16 0, 16 0, 0 15, -16 30, 16 30"
  9    => "-16 -30, 16 -30, -16 -10, 16 -10, 0 0, -16 10, 16 10, -16 30, 16 30"
  else => "-16 -30, 16 -30, 0 -20, -16 -10, 16 -10, -16 10, 16 10, 0 20, -16 30, 16 30"
}

// Between them, these three hands have every rank and every suit.
test "each pip is drawn at its usual place, which is where it's judged, and in its suit's shape" {
  number = each(1, 7, 14)
  tab = open_tab("/?challenge={number}")
  for card in campaign.numbered(number).start.cards {
    name = card.short_name()
    expect tab.count(css("{face(name)} .pip")) == card.rank
    expect tab.texts(css("{face(name)} .index")) == [card.index(), card.index()]
    var places = List<(F64, F64)>()
    for at, judged in card.pips() {
      [x, y, degrees] = numbers(read(tab, pip(name, at), "transform")) else panic("no pose")
      expect (Point { x, y } - judged.center).length() < 0.01 and degrees == judged.degrees
      expect degrees == if y > 0.0 { 180.0 } else { 0.0 }
      places.push((y, x))

      (drawn, shape) = (trace_polygon(tab, pip(name, at)).points(), outline(card.suit).corners)
      expect drawn.size == shape.size
      for corner, point in drawn { expect (point - shape[corner]).length() < 0.01 }
    }

    in_rows = places.sorted_by(((y, x)) => y * 100.0 + x).map(((y, x)) => "{x} {y}")
    expect in_rows.join(", ") == usual_pattern(card.rank)
  }
}

test "the mat is drawn 192 mm across, and a card is marked from its rim outward" {
  tab = open_tab("/")
  expect read(tab, ".table .binding", "r") == "96"
  marked = trace_path(tab, "#off-the-mat path")
  [_, rim] = marked.loops else panic("no square and hole")
  expect rim.corners.all(point => point.length().is_near(96.0, 0.01))
  expect not marked.has(Point {}) and marked.has(Point { x: 97 }) and marked.has(Point { y: -150 })
  expect read(tab, "#off-the-mat path", "clip-rule") == "evenodd"
}

// Whether a box on the screen has this center and size on the table, which is 212 mm across.
fn measures(tab: BrowserTab, box: BoundingBox, center: Point, width: F64, height: F64) -> Bool {
  table = tab.bounding_box(css(".table"))
  scale = 212.0 / table.width
  corner = Point { x: box.x - table.x, y: box.y - table.y } * scale - Point { x: 106, y: 106 }
  size = Point { x: box.width, y: box.height } * scale
  (corner + size / 2.0 - center).length() < 0.05
    and (size - Point { x: width, y: height }).length() < 0.05
}

// This is after the style sheets, and any transform further out, have had their say. The 3♦ stands
// upright, 14 mm above the middle. A box leaves out the line round the card.
test "the mat, a card and its pips are to scale on the screen" {
  (width, height) = each((390, 740), (1366, 700))
  tab = open_tab("/")
  tab.resize(width, height)
  expect measures(tab, tab.bounding_box(css(".table .binding")), Point {}, 192, 192)
  expect measures(tab, tab.bounding_box(css("{face("3♦")} .paper")), Point { y: -14 }, 62.7, 87.7)
  for at, y in [-44.0, -14.0, 16.0] {
    expect measures(tab, tab.bounding_box(css(pip("3♦", at))), Point { y }, 10, 12.8)
  }
}

// A card as it's painted: its paper, the clips that it's drawn within, and its pips.
data Painted { paper: Outline, clips: List<Outline>, pips: List<Outline> }

fn Painted.shows_at(self, point: Point) -> Bool {
  @paper.has(point) and @clips.all(clip => clip.has(point))
}

fn trace_card(tab: BrowserTab, name: Str, hand_size: Int) -> Painted {
  var clips = List<Outline>()
  for other in 0..hand_size {
    (id, path) = ("#table-outside-{other}", "#table-outside-{other} path")
    if tab.count(css("[clip-path='url({id})'] [data-card='{name}']")) == 1 {
      clips.push(trace_path(tab, path).moved_by(tab, path))
    }
  }

  pips = List.filled_by(tab.count(css("{face(name)} .pip")), at => {
    trace_polygon(tab, pip(name, at)).moved_by(tab, pip(name, at)).moved_by(tab, face(name))
  })

  Painted { paper: trace_path(tab, "{face(name)} .paper").moved_by(tab, face(name)), clips, pips }
}

// Counts the pips from the picture alone, and compares that with what the page says.
fn expect_figures_to_match_picture(tab: BrowserTab, hand: [Card]) {
  painted = hand.map(card => trace_card(tab, card.short_name(), hand.size))
  var whole = List<Int>(), cut = List<Point>()
  for card, own in painted {
    whole.push(0)
    for shape in own.pips {
      points = shape.points()
      seen = points.filter(point => own.shows_at(point))
      if seen.size == points.size { whole[card] += 1 }
      if 0 < seen.size < points.size { cut.push(points[0]) }

      // Nothing else is painted where a pip shows, so the order of painting doesn't matter.
      expect seen.all(point => painted.count(other => other.shows_at(point)) == 1)
    }
  }

  expect showing(tab) == List.filled_by(hand.size, at => "{whole[at]} of {hand[at].rank}")
  expect in_sight(tab)
    == Suit.all
      .map(suit => {
        total =
          List.filled_by(hand.size, at => if hand[at].suit == suit { whole[at] } else { 0 }).sum()
        "{total}"
      })
      .join(" ")

  rings = List.filled_by(tab.count(css(".partial")), at => {
    ring = ".table > :nth-child({at + 1} of .partial)"
    trace_polygon(tab, "{ring} polygon").moved_by(tab, ring).points()[0]
  })

  expect rings.size == cut.size
  expect cut.all(tip => rings.any(ring => (ring - tip).length() < 0.03))
}

// Opens a challenge with its cards left as they are in its answer.
fn open_at_answer(number: Number) -> BrowserTab {
  challenge = campaign.numbered(number)
  places = challenge.start.cards.map(card => challenge.in_answer(card))
  var stacking = Stacking()
  for upper, a in places {
    for lower, b in places {
      if challenge.answer.is_over(a, b) { stacking.put_over(upper, lower) }
    }
  }

  poses = places.map(at => challenge.answer.poses[at])
  layout = challenge.start.rearranged(poses, stacking) else panic("the answer can't be laid out")
  var progress = Progress()
  progress.record(:numbered(number), layout, challenge.goal, Hinting(:unused))
  open_page("/?challenge={number}", save: json.encode(progress))
}

test "the page's counts and rings are those of its picture, in an answer and once that's spoiled" {
  set_time_limit(2m)
  number = each(1..=campaign.last_number)
  hand = campaign.numbered(number).start.cards
  tab = open_at_answer(number)
  expect is_solved(tab)
  expect_figures_to_match_picture(tab, hand)

  for key in ["1", "shift+e", "t", "3", "shift+left", "4", "shift+up", "b"] { tab.press(key) }
  expect_figures_to_match_picture(tab, hand)
}
