import random { Rng }
import ./mat

fn card_at(x: F64, y: F64, degrees: F64 = 0.0) -> Footprint {
  Footprint { pose: Pose.at(x, y, degrees) }
}

// A diamond reaches 5 mm to each side, and a card 31.5 mm.
test "the thinnest sliver makes a pip partly covered" {
  expect sight(:diamonds, Pose {}, [card_at(36.51, 0)]) == :visible
  expect sight(:diamonds, Pose {}, [card_at(36.45, 0)]) == :partial
  expect sight(:diamonds, Pose {}, [card_at(26.55, 0)]) == :partial
  expect sight(:diamonds, Pose {}, [card_at(26.49, 0)]) == :hidden
}

test "a pip is judged by its own shape, whichever way it's turned" {
  edge_at_five_and_a_half = [card_at(37, 0)]
  expect sight(:diamonds, Pose {}, edge_at_five_and_a_half) == :visible
  expect sight(:clubs, Pose {}, edge_at_five_and_a_half) == :partial
  expect sight(:diamonds, Pose.at(0, 0, 90), edge_at_five_and_a_half) == :partial
}

test "two cards can hide a pip between them, unless there's a gap" {
  suit = each(Suit.all)
  expect sight(suit, Pose {}, [card_at(-31.4, 0), card_at(31.4, 0)]) == :hidden
  expect sight(suit, Pose {}, [card_at(-31.6, 0), card_at(31.6, 0)]) == :partial
}

test "a round corner misses a pip that a square one would touch" {
  expect sight(:diamonds, Pose {}, [card_at(31.5 + 4.5, 44.0 - 0.2)]) == :visible
}

test "a margin moves the edge" {
  expect sight(:diamonds, Pose {}, [Footprint { pose: Pose.at(38, 0), margin: 2 }]) == :partial
  expect sight(:diamonds, Pose {}, [Footprint { pose: Pose.at(25, 0), margin: -2 }]) == :partial
}

test "three cards can overlap in pairs, with no spot that's under all three" {
  (a, b, c) = (card_at(0, -40, 90), card_at(-35, 20, -30), card_at(35, 20, 30))
  expect share_ground([a, b]) and share_ground([b, c]) and share_ground([a, c])
  expect not share_ground([a, b, c])
  expect share_ground([card_at(0, -20, 90), card_at(-25, 15, -30), card_at(25, 15, 30)])
  expect not share_ground([card_at(0, 0), card_at(63.1, 0)])
}

// A slow model, which shares none of the clipping. It looks at points all over the pip.
fn sample_points(suit: Suit) -> List<Point> {
  corners = pip_shapes.outline(suit).corners
  var points = copy corners
  for x in -28..=28 {
    for y in -28..=28 {
      point = Point { x: F64(x) / 4.0, y: F64(y) / 4.0 }
      if is_in_polygon(point, corners) { points.push(point) }
    }
  }

  points
}

fn is_in_polygon(point: Point, corners: [Point]) -> Bool {
  var is_inside = false
  for at, a in corners {
    b = corners[(at + 1) % corners.size]
    if (a.y > point.y) == (b.y > point.y) { continue }
    if point.x < a.x + (b.x - a.x) * (point.y - a.y) / (b.y - a.y) { is_inside = not is_inside }
  }

  is_inside
}

test "clipping agrees with looking at the pip point by point" (seed: u32, suit: Suit) {
  var rng = random.new(seed)
  pip = Pose.at(3, -8, rng.float() * 360.0)
  covers = List.filled_by(1 + rng.below(3), _ => {
    offset = direction(rng.float() * 360.0) * (26.0 + rng.float() * 30.0)
    Footprint { pose: Pose { center: pip.center + offset, degrees: rng.float() * 360.0 } }
  })

  depths = sample_points(suit).map(point => {
    covers.map(cover => cover.distance_to(pip.to_table(point))).min() else panic("no covers")
  })

  // The points are 0.25 mm apart, so they can miss a sliver that's thinner than that.
  match sight(suit, pip, covers) {
    :visible => expect depths.all(depth => depth > -0.02)
    :hidden => expect depths.all(depth => depth < 0.02)
    :partial => expect depths.any(depth => depth < 0.25) and depths.any(depth => depth > -0.25)
  }
}

// The check for slack rests on this. The model measures to the card's edge, with no clipping.
test "a margin agrees with measuring from each point of the pip" (seed: u32, suit: Suit) {
  var rng = random.new(seed)
  margin = if rng.chance(0.5) { 2.5 } else { -2.5 }
  pip = Pose.at(-20, 11, rng.float() * 360.0)
  covers = List.filled_by(1 + rng.below(2), _ => random_card(pip.center, 26, 60, edit rng))
  depths = sample_points(suit)
    .map(point => clearance(covers, pip.to_table(point)).min() else panic("there are none"))

  // A larger card has larger corners, which its straight sides overshoot by up to 0.03 mm.
  match sight(suit, pip, covers.map(pose => Footprint { pose, margin })) {
    :visible => expect depths.all(depth => depth > margin - 0.02)
    :hidden => expect depths.all(depth => depth < margin + 0.04)
    :partial => expect depths.any(depth => depth < margin + 0.25)
      and depths.any(depth => depth > margin - 0.25)
  }
}

// Whether a loop of three cards is a knot rests on this.
test "three cards share ground just when some point is under them all" (seed: u32) {
  var rng = random.new(seed)
  margin = if rng.chance(0.5) { 2.5 } else { 0.0 }
  poses = List.filled_by(3, _ => random_card(Point {}, 25, 55, edit rng))
  var deepest = 1000.0
  for x in -55..=55 {
    for y in -55..=55 {
      point = poses[0].center + Point { x: F64(x), y: F64(y) }
      deepest = min(deepest, clearance(poses, point).max() else panic("there are none"))
    }
  }

  // No spot is more than 0.71 mm from one of those points.
  is_shared = share_ground(poses.map(pose => Footprint { pose, margin }))
  expect if is_shared { deepest < margin + 0.75 } else { deepest > margin - 0.01 }
}

test "a card is on the mat just when all of its edge is" (seed: u32) {
  var rng = random.new(seed)
  pose = random_card(Point {}, 40, 60, edit rng)
  rim = List.filled_by(1440, step => direction(F64(step) / 4.0) * 96.0)
  gap = rim.map(point => clearance([pose], point)[0]).min() else panic("there are none")

  // The points are 0.42 mm apart along the rim.
  expect if mat.is_on_mat(pose) { (gap + mat.overhang(pose)).abs() < 0.01 } else { gap < 0.01 }
}

fn random_card(around: Point, nearest: F64, furthest: F64, edit rng: Rng) -> Pose {
  offset = direction(rng.float() * 360.0) * (nearest + rng.float() * (furthest - nearest))
  Pose { center: around + offset, degrees: rng.float() * 360.0 }
}

// How far a point is outside each card, from a poker card's own measurements.
fn clearance(cards: [Pose], point: Point) -> List<F64> {
  cards.map(pose => {
    (offset, axis) = (point - pose.center, direction(pose.degrees))
    across = offset.dot(axis).abs() - 28.0
    along = (offset.y * axis.x - offset.x * axis.y).abs() - 40.5
    (if across > 0.0 and along > 0.0 { across.hypot(along) } else { max(across, along) }) - 3.5
  })
}
