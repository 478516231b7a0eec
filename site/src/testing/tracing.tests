// Reads shapes back from the page's SVG as a browser would, without the code that drew or judged
// them.
import test_tabs { BrowserTab, css }
import ../rules/geometry { Point, Polygon }

// An outline can have several loops, and is filled by the even-odd rule.
pub data Outline { loops: List<Polygon> }

pub fn Outline.points(self) -> List<Point> { @loops.flat_map(polygon => polygon.corners) }

pub fn Outline.has(self, point: Point) -> Bool {
  var is_inside = false
  for polygon in @loops {
    var a = polygon.corners[polygon.corners.size - 1]
    for b in polygon.corners {
      if (a.y > point.y) != (b.y > point.y)
          and point.x < a.x + (b.x - a.x) * (point.y - a.y) / (b.y - a.y) {
        is_inside = not is_inside
      }

      a = b
    }
  }

  is_inside
}

pub fn read(tab: BrowserTab, selector: Str, name: Str) -> Text {
  tab.attribute(css(selector), name) else panic("{selector} has no {name}")
}

pub fn numbers(text: Str) -> List<F64> {
  spaced = text.replace("(", " ").replace(")", " ").replace(",", " ")
  spaced.words().list().filter_map(word => word.to_float())
}

// Applies an element's transform, which has to be "translate(X Y) rotate(DEGREES)".
pub fn Outline.moved_by(self, tab: BrowserTab, selector: Str) -> Outline {
  transform = read(tab, selector, "transform")
  [x, y, degrees] = numbers(transform) else panic("can't follow {transform}")
  expect transform.starts_with("translate(") and transform.contains(") rotate(")
  (cos, sin) = (degrees.to_radians().cos(), degrees.to_radians().sin())
  loops = @loops.map(polygon => {
    Polygon {
      corners: polygon.corners.map(at => {
        Point { x: x + at.x * cos - at.y * sin, y: y + at.x * sin + at.y * cos }
      }),
    }
  })

  Outline { loops }
}

pub fn trace_polygon(tab: BrowserTab, selector: Str) -> Outline {
  pairs = numbers(read(tab, selector, "points"))
  corners = List.filled_by(pairs.size / 2, at => Point { x: pairs[2 * at], y: pairs[2 * at + 1] })
  Outline { loops: [Polygon { corners }] }
}

// Follows the few commands that the page uses.
pub fn trace_path(tab: BrowserTab, selector: Str) -> Outline {
  words = read(tab, selector, "d").words().list()
  var loops = List<Polygon>(), corners = List<Point>()
  for at, word in words {
    if word.to_float() is not none { continue }
    given = words[at + 1..].filter_map(later => later.to_float())
    pen = corners.last() else Point {}
    match word {
      "M" => corners = [Point { x: given[0], y: given[1] }]
      "h" => corners.push(pen + Point { x: given[0] })
      "v" => corners.push(pen + Point { y: given[0] })
      "a" => corners.append(trace_arc(pen, given))
      "z" => loops.push(Polygon { corners })
      else => panic("can't follow {word}")
    }
  }

  Outline { loops }
}

const steps_per_arc = 12

fn trace_arc(from: Point, given: [F64]) -> List<Point> {
  [radius, other_radius, _, large, sweep, dx, dy, ..] = given else panic("the arc is cut short")
  expect radius == other_radius
  chord = Point { x: dx, y: dy }
  half = chord.length() / 2.0
  side = if large == sweep { -1.0 } else { 1.0 }
  across = Point { x: -dy, y: dx } / chord.length()
  center = from + chord / 2.0 + across * (side * (radius * radius - half * half).sqrt())
  short_way = 2.0 * (half / radius).asin().to_degrees()
  turn = (if large == 1.0 { 360.0 - short_way } else { short_way }) * (2.0 * sweep - 1.0)
  List.filled_by(steps_per_arc, step => {
    center + (from - center).turned(turn * F64(step + 1) / F64(steps_per_arc))
  })
}
