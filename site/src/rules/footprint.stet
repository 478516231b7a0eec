// The ground that a card covers, and what that does to the pips beneath it.
import ./cards { Suit }
import ./geometry { HalfPlane, Point, Polygon, Pose, direction }
import ./pip_shapes { pip_radius }

// A poker card.
pub const card_width = 63.0
pub const card_height = 88.0
pub const corner_radius = 3.5

// An area that's smaller than this, in square millimeters, is only a rounding error.
const nothing = 1e-6

// A card is all that's within `corner_radius` of the rectangle that ends here.
const core = Point { x: card_width / 2.0 - corner_radius, y: card_height / 2.0 - corner_radius }

// A card's edge is taken as 32 straight sides, which stay within 0.02 mm of its round corners.
const upright_sides: List<HalfPlane> = List.filled_by(32, step => {
  outward = direction(F64(step) * 360.0 / 32.0)
  reach = outward.x.abs() * core.x + outward.y.abs() * core.y + corner_radius
  HalfPlane { outward, reach }
})

// `margin` moves the card's edge outward all round, or inward if it's negative.
pub data Footprint { pose: Pose, margin: F64 = 0.0 }

// How far a point is outside the card. It's negative for one that's inside.
pub fn Footprint.distance_to(self, point: Point) -> F64 {
  local = @pose.to_local(point)
  beyond = Point { x: local.x.abs(), y: local.y.abs() } - core
  outside = Point { x: max(beyond.x, 0.0), y: max(beyond.y, 0.0) }.length()
  outside + min(max(beyond.x, beyond.y), 0.0) - corner_radius - @margin
}

// The card's sides, as they're seen from something else that lies on the table.
fn Footprint.sides_from(self, viewer: Pose) -> List<HalfPlane> {
  center = viewer.to_local(@pose.center)
  axis = direction(@pose.degrees - viewer.degrees)
  upright_sides.map(side => {
    outward = axis * side.outward.x + Point { x: -axis.y, y: axis.x } * side.outward.y
    HalfPlane { outward, reach: side.reach + @margin + center.dot(outward) }
  })
}

// The centers of the arcs at a card's corners.
pub fn corner_centers(pose: Pose) -> List<Point> {
  across = Point { x: -core.x, y: core.y }
  [core, across, core * -1.0, across * -1.0].map(corner => pose.to_table(corner))
}

// Whether some spot has all of these cards over it.
pub fn share_ground(cards: [Footprint]) -> Bool {
  viewer = cards.first()?.pose else return false
  common_ground(cards, viewer).area() > nothing
}

// The same, for a spot that has none of the covers over it.
pub fn share_open_ground(cards: [Footprint], covers: [Footprint]) -> Bool {
  viewer = cards.first()?.pose else return false
  area_showing(common_ground(cards, viewer), viewer, covers) > nothing
}

fn common_ground(cards: [Footprint], viewer: Pose) -> Polygon {
  // This square is large enough to hold the first card, and each side cuts a little more from it.
  square = Polygon { corners: List.filled_by(4, at => direction(F64(at) * 90.0) * 200.0) }
  square.within(cards.flat_map(card => card.sides_from(viewer)))
}

pub type Sight = visible | partial | hidden

// How much of a pip shows past the cards that are over it. Several may hide it between them.
pub fn sight(suit: Suit, pip: Pose, covers: [Footprint]) -> Sight {
  claim if covers.is_empty() { result == :visible }

  var near = List<Footprint>()
  for cover in covers {
    distance = cover.distance_to(pip.center)
    if distance < -pip_radius { return :hidden }
    if distance <= pip_radius { near.push(cover) }
  }

  if near.is_empty() { return :visible }
  whole = pip_shapes.outline(suit)
  showing = area_showing(whole, pip, near)
  if showing <= nothing { return :hidden }
  if showing >= whole.area() - nothing { :visible } else { :partial }
}

fn area_showing(outline: Polygon, viewer: Pose, covers: [Footprint]) -> F64 {
  var pieces: List<Polygon> = [outline]
  for cover in covers {
    sides = cover.sides_from(viewer)
    pieces = pieces.flat_map(piece => piece.without(sides))
  }

  pieces.sum(piece => piece.area())
}
