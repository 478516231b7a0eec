fn point(x: F64, y: F64) -> Point { Point { x, y } }

fn is_at(grip: Grip, x: F64, y: F64, degrees: F64) -> Bool {
  (grip.pose().center - point(x, y)).length() < 0.1 and grip.pose().degrees.is_near(degrees, 0.1)
}

test "a card slides with the pointer, once the press is more than a tap" {
  var grip = Grip(0, Pose.at(5, 5, 30), :slide, 1, point(20, 0))
  grip.move_pointer(1, point(20.5, 0))
  expect not grip.has_moved and is_at(grip, 5, 5, 30)
  grip.move_pointer(1, point(10, 12))
  expect grip.has_moved and is_at(grip, -5, 17, 30)
  grip.move_pointer(2, point(90, 90))
  expect is_at(grip, -5, 17, 30)
}

test "the rim holds a card until it's pulled hard, and it can't be pulled out of reach" {
  var grip = Grip(0, Pose {}, :slide, 1, point(0, 0))
  grip.move_pointer(1, point(65, 0))
  expect is_at(grip, 55.1, 0, 0)
  grip.move_pointer(1, point(80, 0))
  expect is_at(grip, 80, 0, 0)
  grip.move_pointer(1, point(900, 0))
  expect is_at(grip, 96, 0, 0)
}

test "a knob spins a card about its center, and it makes room for itself at the rim" {
  var grip = Grip(0, Pose.at(55, 0), :spin, 1, point(55, -50))
  grip.move_pointer(1, point(105, 0))
  expect is_at(grip, 47.6, 0, 90)
  grip.move_pointer(1, point(55, 50))
  expect is_at(grip, 55, 0, 180)
}

test "two fingers twist a card, and either one can go on sliding it" {
  var grip = Grip(0, Pose {}, :slide, 1, point(-10, 0))
  grip.add_pointer(2, point(10, 0))
  grip.add_pointer(3, point(30, 30))
  grip.move_pointer(1, point(0, -10))
  grip.move_pointer(2, point(0, 10))
  grip.move_pointer(3, point(0, 0))
  expect is_at(grip, 0, 0, 90)

  expect not grip.remove_pointer(1)
  grip.move_pointer(2, point(5, 10))
  expect is_at(grip, 5, 0, 90)
  expect grip.remove_pointer(2)
}
