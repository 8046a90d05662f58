// Reads a drawing back from the page as points, so that it can be measured. A browser's bounding
// boxes won't do, since they overstate a rotated shape: Odile's bow comes out 11 cm too high.
// This knows only the SVG that the figures and wires use, and panics at anything else.
import math { pi }
import test_tabs { BrowserTab, css }
import ../playing { numbers, transform_of }
import ./projection { Point, point }

const points_per_stroke = 32

// Points along every shape in an element, as its parent would measure them.
pub fn outline(tab: BrowserTab, selector: Str) -> List<Point> {
  placed(tab, selector, contents(tab, selector))
}

// The same points, before the element's own transform.
pub fn contents(tab: BrowserTab, selector: Str) -> List<Point> {
  children = tab.count(css("{selector} > *"))
  var points = if children == 0 { shape(tab, selector) } else { List<Point>() }
  for child in 1..=children { points += outline(tab, "{selector} > :nth-child({child})") }

  points
}

pub fn placed(tab: BrowserTab, selector: Str, take unplaced: List<Point>) -> List<Point> {
  var points = unplaced
  for (name, values) in transform_of(tab, selector).reversed() {
    points = points.map(at => transformed(at, name, values))
  }

  points
}

fn shape(tab: BrowserTab, selector: Str) -> List<Point> {
  if tab.attribute(css(selector), "d") is some(path) { return along_path(path) }
  sizes = ["cx", "cy", "r", "rx", "ry"].filter_map(name => tab.attribute(css(selector), name))
  match numbers(sizes.join(" ")) {
    [across, down] => ellipse(point(0, 0), across, down)
    [x, y, radius] => ellipse(point(x, y), radius, radius)
    [x, y, across, down] => ellipse(point(x, y), across, down)
    else => panic("this shape can't be traced")
  }
}

fn transformed(at: Point, name: Str, values: [F64]) -> Point {
  match (name, values) {
    ("translate", [x, y]) => point(at.x + x, at.y + y)
    ("scale", [x, y]) => point(at.x * x, at.y * y)
    ("rotate", [degrees]) => {
      (sine, cosine) = (degrees.to_radians().sin(), degrees.to_radians().cos())
      point(at.x * cosine - at.y * sine, at.x * sine + at.y * cosine)
    }
    else => panic("this transform can't be traced")
  }
}

pub fn along_path(path: Str) -> List<Point> {
  var points = List<Point>(), start = point(0, 0), control = point(0, 0)
  for (letter, values) in commands(path) {
    pen = points.last() else point(0, 0)
    origin = if letter == letter.lower_ascii() { pen } else { point(0, 0) }
    match (letter.lower_ascii(), values) {
      ("m", [x, y]) => {
        start = shifted(origin, x, y)
        points.push(start)
      }
      ("l", [x, y]) => points += line(pen, shifted(origin, x, y))
      ("h", [x]) => points += line(pen, point(origin.x + x, pen.y))
      ("v", [y]) => points += line(pen, point(pen.x, origin.y + y))
      ("z", []) => points += line(pen, start)
      ("q", [control_x, control_y, x, y]) => {
        control = shifted(origin, control_x, control_y)
        points += parabola(pen, control, shifted(origin, x, y))
      }
      ("t", [x, y]) => {
        control = control.mixed(pen, 2.0)
        points += parabola(pen, control, shifted(origin, x, y))
      }
      ("a", [radius, other_radius, _, large, clockwise, x, y]) if radius == other_radius =>
        points += arc(pen, shifted(origin, x, y), radius, large == 1.0, clockwise == 1.0)
      else => panic("this path can't be traced")
    }
  }

  points
}

fn commands(path: Str) -> List<(Text, List<F64>)> {
  var lines = ""
  for symbol in path.chars {
    lines.add(if symbol is 'a'..='z' | 'A'..='Z' { "\n{symbol}" } else { "{symbol}" })
  }

  lines.trim().lines().map(command => (Text(command[..1]), numbers(command[1..])))
}

fn shifted(at: Point, x: F64, y: F64) -> Point { point(at.x + x, at.y + y) }

fn stroke(at: fn(F64) -> Point) -> List<Point> {
  List.filled_by(points_per_stroke, i => at(F64(i + 1) / F64(points_per_stroke)))
}

fn line(from: Point, to: Point) -> List<Point> { stroke(share => from.mixed(to, share)) }

fn parabola(from: Point, control: Point, to: Point) -> List<Point> {
  stroke(share => from.mixed(control, share).mixed(control.mixed(to, share), share))
}

fn ellipse(
  middle: Point,
  across: F64,
  down: F64,
  from: F64 = 0.0,
  turn: F64 = 2.0 * pi,
) -> List<Point> {
  stroke(share => {
    angle = from + turn * share
    shifted(middle, across * angle.cos(), down * angle.sin())
  })
}

fn arc(from: Point, to: Point, radius: F64, is_large: Bool, is_clockwise: Bool) -> List<Point> {
  (across, down) = (to.x - from.x, to.y - from.y)
  short_turn = 2.0 * (across.hypot(down) / (2.0 * radius)).asin()
  size = if is_large { 2.0 * pi - short_turn } else { short_turn }
  way = if is_clockwise { 1.0 } else { -1.0 }
  angle = down.atan2(across) - way * (pi + size) / 2.0
  middle = shifted(from, -radius * angle.cos(), -radius * angle.sin())
  ellipse(middle, radius, radius, from: angle, turn: way * size)
}

// How far the highest point is above the origin.
pub fn reach(points: [Point]) -> F64 {
  points.map(at => -at.y).max() else panic("nothing is drawn")
}

test "each kind of stroke is traced to its highest point" {
  (path, height) = each(
    ("M5 -1l2 -3h4v-2L0 -5z", "6.0"),
    ("M0 -1Q5 -9 10 -1", "5.0"),
    ("M0 -1q5 8 10 0t10 0", "5.0"),
    ("M0 0a5 5 0 0 1 8 0", "2.0"),
    ("M0 0a5 5 0 1 1 8 0", "8.0"),
    ("M8 0a5 5 0 1 0 -8 0", "8.0"),
  )
  expect reach(along_path(path)).to_fixed(1) == height
}
