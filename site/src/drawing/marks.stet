// A drawing is a list of marks, painted in order. Each becomes one SVG path.
import ../rules/feature { Feature }
import ./color { Color, ink, rgb }

pub data Mark {
  path: Text,
  fill: Color? = none,
  stroke: Color? = none,
  width: F64 = 1.5,
  opacity: F64 = 1.0,
  transform: Text? = none,
  // The feature that this mark shows, by which it's lit when that feature is followed.
  feature: Feature? = none,
}

pub type Point = (F64, F64)

pub fn line(path: Str, width: F64 = 1.5, stroke: Color = ink) -> Mark {
  Mark { path, stroke, width }
}

pub fn shape(path: Str, fill: Color) -> Mark { Mark { path, fill, stroke: ink } }

pub fn wash(path: Str, fill: Color, opacity: F64 = 1.0) -> Mark { Mark { path, fill, opacity } }

pub fn Mark.showing(self, shown: Feature) -> Mark { Mark { ..self, feature: shown } }

pub fn Mark.faded(self) -> Mark {
  haze = rgb(0xb9bda4)
  Mark { ..self, fill: @fill?.mixed(haze, 0.6), stroke: @stroke?.mixed(haze, 0.6) }
}

pub fn Mark.placed(self, x: F64, y: F64, scale: F64 = 1.0) -> Mark {
  @transformed("translate({at((x, y))}) scale({scale.to_fixed(2)})")
}

pub fn Mark.mirrored(self) -> Mark { @transformed("scale(-1 1)") }

fn Mark.transformed(self, outer: Str) -> Mark {
  Mark { ..self, transform: if @transform is some(inner) { "{outer} {inner}" } else { outer } }
}

pub fn both_sides(mark: Mark) -> List<Mark> { [mark, mark.mirrored()] }

pub fn between(from: F64, to: F64, share: F64) -> F64 { from + (to - from) * share }

// How far `value` has come from `start` to `end`, from 0 to 1.
pub fn progress(value: Int, start: Int, end: Int) -> F64 {
  (F64(value - start) / F64(end - start)).clamp(0.0, 1.0)
}

pub fn at(point: Point) -> Text { "{point.0.to_fixed(1)} {point.1.to_fixed(1)}" }

pub fn oval(x: F64, y: F64, across: F64, down: F64) -> Text {
  (left, right, radii) = (at((x - across, y)), at((x + across, y)), at((across, down)))
  "M {left} A {radii} 0 1 0 {right} A {radii} 0 1 0 {left} Z"
}

pub fn circle(x: F64, y: F64, radius: F64) -> Text { oval(x, y, radius, radius) }

// A closed outline that passes smoothly through the points, as a Catmull-Rom spline.
pub fn outline(points: [Point]) -> Text { outline_part(points, 0, points.size) + " Z" }

// The part of that outline between two of its points.
pub fn outline_part(points: [Point], first: Int, last: Int) -> Text {
  var path = "M {at(points[first])}"
  for i in first..last {
    from = points[i]
    before = points[(i - 1).floor_mod(points.size)]
    to = points[(i + 1) % points.size]
    after = points[(i + 2) % points.size]
    path.add(" C {at(handle(from, before, to))} {at(handle(to, after, from))} {at(to)}")
  }

  path
}

fn handle(point: Point, behind: Point, ahead: Point) -> Point {
  (point.0 + (ahead.0 - behind.0) / 6.0, point.1 + (ahead.1 - behind.1) / 6.0)
}
