import ./geometry { direction }

fn hand(size: Size) -> List<Card> {
  List.filled_by(size, at => Card { rank: at % 10 + 1, suit: :clubs })
}

fn pile(allows_tucks: Bool) -> Layout { Layout(hand(4), List.filled(4, Pose {}), allows_tucks) }

// Three cards round a small hole, each of which overlaps the other two.
fn ring() -> Layout {
  Layout(
    hand(3),
    [Pose.at(0, -40, 90), Pose.at(-35, 20, -30), Pose.at(35, 20, 30)],
    allows_tucks: true,
  )
}

fn bottom_to_top(layout: Layout) -> List<Int> {
  layout.positions().sorted_by(card => -Int(layout.cards_over(card).size))
}

test "a card goes to the top or the bottom, and the rest keep their order" {
  var layout = pile(false)
  layout.restack(1, :up)
  expect bottom_to_top(layout) == [0, 2, 3, 1]
  layout.restack(3, :down)
  expect bottom_to_top(layout) == [3, 0, 2, 1]
  expect layout.card_at(Point {}) == 1
  expect layout.card_at(Point { x: 32 }) is none
}

test "a tuck does nothing until it's allowed" {
  var layout = pile(false)
  layout.tuck(3, :down, 2)
  expect layout == pile(false)
}

test "in a pile, a tucked card passes those in its way and stops between two others" {
  var layout = pile(true)
  layout.tuck(3, :down, 1)
  expect bottom_to_top(layout) == [0, 3, 1, 2]
  layout.tuck(0, :up, 1)
  expect bottom_to_top(layout) == [3, 1, 0, 2]
}

test "round a hole, a tuck makes a loop in which no card is on top" {
  var layout = ring()
  layout.tuck(2, :down, 0)
  expect layout.stacking.is_loop(2, 1, 0)
  expect layout.card_at(Point { x: 25, y: -15 }) == 0
  expect layout.card_at(Point { x: -25, y: -15 }) == 1
  expect layout.card_at(Point { y: 35 }) == 2
}

test "a loop survives a small slide, and a card that closes its hole is forced under" {
  var layout = ring()
  layout.tuck(2, :down, 0)
  layout.place(2, Pose.at(33, 19, 30))
  expect layout.stacking.is_loop(2, 1, 0)
  layout.place(2, Pose {})
  expect bottom_to_top(layout) == [2, 0, 1]
}

type Slot = Int where 0 <= it < 5
type Move = place(Slot, i8, i8, u8) | restack(Slot, Way) | tuck(Slot, Way, Slot)

// This asks nothing of the code that finds knots.
test "after any moves, every spot has one card that's over all the others there" (
  moves: List<Move>,
) {
  poses = List.filled_by(5, at => {
    Pose { center: direction(F64(at) * 72.0) * 42.0, degrees: F64(at) * 72.0 }
  })

  var layout = Layout(hand(5), poses, allows_tucks: true)
  for move in moves {
    match move {
      :place(card, x, y, turn) => layout.place(card, Pose.at(F64(x), F64(y), F64(turn)))
      :restack(card, way) => layout.restack(card, way)
      :tuck(card, way, other) => if card != other { layout.tuck(card, way, other) }
    }
  }

  for x in -90..=90 by 6 {
    for y in -90..=90 by 6 {
      point = Point { x: F64(x), y: F64(y) }
      top = layout.card_at(point) else continue
      for card in layout.cards_over(top) {
        expect layout.footprint(card).distance_to(point) > -0.01
      }
    }
  }
}
