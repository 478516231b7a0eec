// The round mat, whose center is the table's origin.
import ./footprint { corner_centers, corner_radius }
import ./geometry { Point, Pose }

// Four cards can just be woven on it, with room to spare for a shaky hand.
pub const mat_radius = 96.0

// How far a card sticks out past the rim. It's negative if the card has room to spare.
pub fn overhang(pose: Pose) -> F64 {
  furthest = corner_centers(pose).map(corner => corner.length()).max() else 0.0
  furthest + corner_radius - mat_radius
}

pub fn is_on_mat(pose: Pose) -> Bool { overhang(pose) <= 0.0 }

// A card can be pulled off the mat until its center is on the rim. Rounding may leave that a hair
// outside, so a saved card is allowed a millimeter more.
pub fn is_in_reach(pose: Pose) -> Bool { pose.center.length() <= mat_radius + 1.0 }

// Slides a card straight toward the middle, until it's just inside the rim.
pub fn pushed_onto_mat(pose: Pose) -> Pose {
  if is_on_mat(pose) { return pose }
  outward = pose.center / pose.center.length()
  Pose { ..pose, center: outward * (room_toward(outward, pose.degrees) - 0.05) }
}

// How far from the middle a card's center can go along a unit vector, before a corner meets the
// rim.
pub fn room_toward(outward: Point, degrees: F64) -> F64 {
  limit = mat_radius - corner_radius
  rooms = corner_centers(Pose { degrees }).map(corner => {
    ahead = corner.dot(outward)
    (ahead * ahead + limit * limit - corner.dot(corner)).sqrt() - ahead
  })

  rooms.min() else 0.0
}

// An upright card's corner arc is centered 28 mm across and 40.5 mm down, and has to stay within
// 92.5 mm of the middle. So the card can go 55.16 mm to the side, or 47.66 mm down.
test "a card is on the mat until a corner crosses the rim" {
  expect is_on_mat(Pose.at(55.1, 0)) and not is_on_mat(Pose.at(55.2, 0))
  expect is_on_mat(Pose.at(0, -47.6)) and not is_on_mat(Pose.at(0, -47.7))
  expect is_on_mat(Pose.at(47.6, 0, 90)) and not is_on_mat(Pose.at(47.7, 0, 90))
}

test "a card is pushed onto the mat, and no further" (x: i8, y: i8, degrees: i16) {
  pose = Pose.at(F64(x), F64(y), F64(degrees))
  pushed = pushed_onto_mat(pose)
  expect is_on_mat(pushed) and pushed.degrees == pose.degrees
  expect if is_on_mat(pose) { pushed == pose } else { overhang(pushed) > -0.1 }
}
