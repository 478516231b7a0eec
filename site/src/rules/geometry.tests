fn polygon(corners: [(F64, F64)]) -> Polygon {
  Polygon { corners: corners.map(((x, y)) => Point { x, y }) }
}

// A letter U, 3 wide and 3 high, with a notch that's 1 wide and 2 deep.
fn letter_u() -> Polygon {
  polygon([(0, 0), (1, 0), (1, 2), (2, 2), (2, 0), (3, 0), (3, 3), (0, 3)])
}

test "a positive angle turns clockwise on the screen" {
  corner = Pose.at(10, 20, 90).to_table(Point { x: 3, y: 0 })
  expect (corner - Point { x: 10, y: 23 }).length() < 1e-9
}

test "to_local undoes to_table" (x: i8, y: i8, degrees: i16) {
  (pose, local) = (Pose.at(7, -4, F64(degrees)), Point { x: F64(x), y: F64(y) })
  expect (pose.to_local(pose.to_table(local)) - local).length() < 1e-9
}

test "a spin wraps around" {
  expect Pose.at(0, 0, 350).spun(15).degrees == 5.0
  expect Pose.at(0, 0, 5).spun(-15).degrees == 350.0
}

test "a cut that leaves two pieces keeps the area of both, and none of the gap" {
  top = [HalfPlane { outward: Point { y: 1 }, reach: 1 }]
  expect letter_u().area() == 7.0
  expect letter_u().within(top).area() == 2.0
  expect letter_u().without(top).sum(piece => piece.area()) == 5.0
}

test "what's within a region and what's left add up to the whole" (sides: List<(i16, i8)>) {
  region = sides.map(((degrees, reach)) => {
    HalfPlane { outward: direction(F64(degrees)), reach: F64(reach) / 8.0 }
  })

  rest = letter_u().without(region).sum(piece => piece.area())
  expect (letter_u().within(region).area() + rest).is_near(7.0, 1e-9)
}
