// The outline of each suit's pip. The page draws these same polygons, so a pip is judged by exactly
// the shape that the player sees.
import ./cards { Suit }
import ./geometry { Point, Polygon }

// No part of a pip is further than this from its center.
pub const pip_radius = 7.0

// A cubic Bézier curve that goes on from the one before: two control points, and then its end.
type Curve = [F64; 6]

const points_per_curve = 8

const outlines: List<Polygon> = Suit.all.map(trace_outline)

pub fn outline(suit: Suit) -> read Polygon { outlines[Int(suit)] }

fn trace_outline(suit: Suit) -> Polygon {
  match suit {
    :hearts => mirrored(-3.0, [
      [0.4, -4.7, 1.5, -5.6, 2.9, -5.6],
      [4.6, -5.6, 5.7, -4.3, 5.7, -2.5],
      [5.7, 0.7, 1.7, 2.8, 0.0, 6.0],
    ])
    :clubs => mirrored(-6.0, [
      [2.6, -6.0, 3.8, -3.2, 1.7, -1.1],
      [3.7, -2.3, 5.9, -0.9, 5.9, 1.2],
      [5.9, 4.1, 2.0, 5.0, 0.5, 2.0],
      [0.6, 3.9, 1.1, 5.1, 2.2, 6.0],
      [1.5, 6.0, 0.7, 6.0, 0.0, 6.0],
    ])
    :diamonds => mirrored(-6.4, [[1.4, -4.0, 3.1, -1.8, 5.0, 0.0], [3.1, 1.8, 1.4, 4.0, 0.0, 6.4]])
    :spades => mirrored(-6.2, [
      [1.6, -3.4, 5.4, -1.6, 5.4, 1.3],
      [5.4, 4.2, 1.8, 4.8, 0.5, 2.4],
      [0.6, 4.0, 1.1, 5.1, 2.2, 6.0],
      [1.5, 6.0, 0.7, 6.0, 0.0, 6.0],
    ])
  }
}

// Builds a symmetric shape from its right half, which starts on the middle line at `top`.
fn mirrored(top: F64, curves: [Curve]) -> Polygon {
  var right: List<Point> = [Point { y: top }]
  for curve in curves {
    start = right[right.size - 1]
    for step in 1..=points_per_curve {
      right.push(point_along(start, curve, F64(step) / F64(points_per_curve)))
    }
  }

  left = right[1..right.size - 1].reversed().map(point => Point { ..point, x: -point.x })
  Polygon { corners: right + left }
}

fn point_along(start: Point, curve: Curve, done: F64) -> Point {
  left = 1.0 - done
  start * (left * left * left)
    + Point { x: curve[0], y: curve[1] } * (3.0 * left * left * done)
    + Point { x: curve[2], y: curve[3] } * (3.0 * left * done * done)
    + Point { x: curve[4], y: curve[5] } * (done * done * done)
}

test "every outline runs clockwise, and stays within the pip's radius" {
  shape = outline(each(Suit.all))
  expect shape.area() > 50.0
  expect shape.corners.all(corner => corner.length() <= pip_radius)
}
