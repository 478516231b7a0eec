// Plane geometry. Lengths are in millimeters and angles in degrees. As in SVG, y points down, so
// a positive angle turns clockwise.

pub data Point { x: F64 = 0.0, y: F64 = 0.0 }
pub Point is vector

pub fn Point.dot(self, other: Point) -> F64 { @x * other.x + @y * other.y }
pub fn Point.length(self) -> F64 { @dot(self).sqrt() }
pub fn Point.degrees(self) -> F64 { @y.atan2(@x).to_degrees() }

// The point that's one millimeter from the origin, at this angle from the x axis.
pub fn direction(degrees: F64) -> Point {
  Point { x: degrees.to_radians().cos(), y: degrees.to_radians().sin() }
}

pub fn Point.turned(self, degrees: F64) -> Point {
  axis = direction(degrees)
  Point { x: @x * axis.x - @y * axis.y, y: @x * axis.y + @y * axis.x }
}

// Where something lies, and how far it's turned.
pub data Pose { center: Point = Point {}, degrees: F64 = 0.0 }

pub fn Pose.at(x: F64, y: F64, degrees: F64 = 0.0) -> Pose {
  Pose { center: Point { x, y }, degrees }
}

// A local point is measured from the thing's center, as if it were upright.
pub fn Pose.to_table(self, local: Point) -> Point { @center + local.turned(@degrees) }
pub fn Pose.to_local(self, point: Point) -> Point { (point - @center).turned(-@degrees) }

// Where something lies on the table, if it's fixed to this thing at a local pose.
pub fn Pose.carrying(self, local: Pose) -> Pose {
  Pose { center: @to_table(local.center), degrees: @degrees + local.degrees }
}

pub fn Pose.shifted(self, offset: Point) -> Pose { Pose { ..self, center: @center + offset } }

pub fn Pose.spun(self, degrees: F64) -> Pose {
  Pose { ..self, degrees: (@degrees + degrees).floor_mod(360.0) }
}

// Everything that's at most `reach` from the origin, measured along the unit vector `outward`.
pub data HalfPlane { outward: Point, reach: F64 }

// How far outside the half plane a point is. It's negative for one that's inside.
fn HalfPlane.distance_to(self, point: Point) -> F64 { point.dot(@outward) - @reach }

fn HalfPlane.opposite(self) -> HalfPlane { HalfPlane { outward: @outward * -1.0, reach: -@reach } }

// A polygon's corners run clockwise. It needn't be convex.
pub data Polygon { corners: List<Point> }

pub fn Polygon.area(self) -> F64 {
  var previous = @corners.last() else return 0.0
  var doubled = 0.0
  for corner in @corners {
    doubled += previous.x * corner.y - corner.x * previous.y
    previous = corner
  }

  doubled / 2.0
}

// This is Sutherland and Hodgman's clipping. If the cut leaves several pieces, they stay joined by
// lines along it, which add no area.
fn Polygon.clipped(self, plane: HalfPlane) -> Polygon {
  var previous = @corners.last() else return self
  var corners = List<Point>()
  for corner in @corners {
    (from, to) = (plane.distance_to(previous), plane.distance_to(corner))
    if (from <= 0.0) != (to <= 0.0) {
      corners.push(previous + (corner - previous) * (from / (from - to)))
    }

    if to <= 0.0 { corners.push(corner) }
    previous = corner
  }

  Polygon { corners }
}

fn Polygon.is_inside(self, plane: HalfPlane) -> Bool {
  @corners.all(corner => plane.distance_to(corner) <= 0.0)
}

// The part of this polygon that's inside all of the half planes.
pub fn Polygon.within(self, region: [HalfPlane]) -> Polygon {
  var rest = self
  for plane in region {
    if not rest.is_inside(plane) { rest = rest.clipped(plane) }
  }

  rest
}

// The rest of the polygon, in pieces that don't overlap.
pub fn Polygon.without(self, region: [HalfPlane]) -> List<Polygon> {
  var pieces = List<Polygon>(), rest = self
  for plane in region {
    if rest.is_inside(plane) { continue }
    pieces.push(rest.clipped(plane.opposite()))
    rest = rest.clipped(plane)
  }

  pieces
}
