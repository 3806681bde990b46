// The lines between people in the family tree, as SVG paths.
import ../rules/album { Album }
import ../rules/person { Id }
import ./branches { Place, column_width, middle, row_height }

// These agree with views/tree_drawing.css, and are measured from the top middle of a place.
const half_portrait_width = 28
const portrait_middle = 35
const below_dates = 110

pub table Bond | label: Str {
  partners     | "Partners"
  birth        | "Birth"
  adoption     | "Adoption"
}

// The line by which someone belongs to the family, and who is at its other end.
pub data Tie { key id: Id, from: List<Id>, bond: Bond, path: Text }

pub fn ties(book: Album, places: [Place]) -> List<Tie> {
  places.filter_map(it => partner_tie(book, places, it) else try child_tie(book, places, it))
}

fn partner_tie(book: Album, places: [Place], place: Place) -> Tie? {
  joined = try book.person(place.id).joined()
  other = try places.first_where(it => it.id == joined)
  left = min(place.x, other.x) + half_portrait_width
  right = max(place.x, other.x) - half_portrait_width
  y = place.row * row_height + portrait_middle
  path = "M {left} {y - 2} H {right} M {left} {y + 2} H {right}"
  Tie { id: place.id, from: [joined], bond: :partners, path }
}

fn child_tie(book: Album, places: [Place], child: Place) -> Tie? {
  parents = book.person(child.id).parents()
  if parents.is_empty() { return none }
  top = (child.row - 1) * row_height
  stem = middle(places, parents)
  start = if parents.size == 1 { below_dates } else { portrait_middle + 2 }

  bar = below_dates + if passes_another_stem(book, places, child) { 19 } else { 10 }
  Tie {
    id: child.id,
    from: parents,
    bond: if book.person(child.id).is_adopted() { :adoption } else { :birth },
    path: "M {stem} {top + start} V {top + bar} H {child.x} V {top + row_height}",
  }
}

// Someone can have children both alone and with a partner, and one's bar may then have to duck
// under the other's. This is whether a child's bar does.
fn passes_another_stem(book: Album, places: [Place], child: Place) -> Bool {
  stems = places
    .filter(it => it.row == child.row and not book.person(it.id).parents().is_empty())
    .map(it => (middle(places, book.person(it.id).parents()), it.x))
  own = middle(places, book.person(child.id).parents())
  ends = stems.filter(it => it.0 == own).map(it => it.1)
  stems.any(((stem, _)) => stem != own and ends.any(x => min(x, own) <= stem <= max(x, own)))
}

data Point { x: Int, y: Int }

fn Point.text(self) -> Text { "{@x} {@y}" }

// A stretch of thread, which keeps inside any box that holds these four points.
data Curve { start: Point, outward: Point, inward: Point, end: Point }

// Whether a curve is wholly above, below or to one side of someone's portrait, name and dates.
spec fn keeps_clear(curve: Curve, place: Place) -> Bool {
  points = [curve.start, curve.outward, curve.inward, curve.end]
  (every it in points { it.y <= place.row * 152 - 2 })
    or (every it in points { it.y >= place.row * 152 + 110 })
    or (every it in points { it.x <= place.x - 48 })
    or (every it in points { it.x >= place.x + 48 })
}

// A thread is a curve, which no family line is, and it meets a place to one side of them.
pub fn thread(book: Album, places: [Place], from: Id, to: Id) -> Text? {
  (start, end) =
    (try places.first_where(it => it.id == from), try places.first_where(it => it.id == to))
  curves = route(book, places, start, end)
  stretches = curves.map(it => "C {it.outward.text()} {it.inward.text()} {it.end.text()}")
  "M {curves[0].start.text()} {stretches.join(" ")}"
}

// A thread bends only between rows, and goes straight through a gap in each row that it skips.
fn route(book: Album, places: [Place], start: Place, end: Place) -> List<Curve> {
  claim every curve in result {
    every place in places { keeps_clear(curve, place) }
  }

  rows = (end.row - start.row).abs()
  step = if end.row > start.row { 1 } else { -1 }
  var curves = List<Curve>(), last = Stop { row: start.row, x: start.x, is_gap: false }
  for done in 1..rows {
    invariant last.row == start.row + step * (done - 1)
    invariant every curve in curves {
      every place in places { keeps_clear(curve, place) }
    }

    row = last.row + step
    x = gap(book, places, row, start.x + (end.x - start.x) * done / rows)
    next = Stop { row, x, is_gap: true }
    (near, far) = (edge(row, last.row), edge(row, row + step))
    curves.push(bend(last, next))
    curves.push(straight(Point { x, y: near }, Point { x, y: far }))
    last = next
  }

  curves.push(bend(last, Stop { row: end.row, x: end.x, is_gap: false }))
  curves
}

// The nearest point to `wanted` at which a thread can cross a row. Between two partners, it would
// hide their children's line, and seem to come from them.
fn gap(book: Album, places: [Place], row: Int, wanted: Int) -> Int {
  claim every it in places { it.row != row or (it.x - result).abs() >= 48 }

  people = places.filter(it => it.row == row)
  couples = people.filter_map(it => {
    joined = try book.person(it.id).joined()
    (it.x, (try people.first_where(other => other.id == joined)).x)
  })

  margin = column_width / 2
  ([wanted] + people.map(it => it.x - margin) + people.map(it => it.x + margin))
      .filter(x => people.all(it => (it.x - x).abs() >= margin))
      .filter(x => not couples.any(((one, other)) => min(one, other) < x < max(one, other)))
      .min_by(x => (x - wanted).abs())
    else panic("there's always room at the end of a row")
}

// Someone at a thread's end, or a gap that it goes through.
data Stop { row: Int, x: Int, is_gap: Bool }

// The side of a row that faces the `other`. Within one row, a thread goes over the top.
fn edge(row: Int, other: Int) -> Int {
  row * row_height + if other > row { below_dates } else { -2 }
}

fn straight(start: Point, end: Point) -> Curve { Curve { start, outward: start, inward: end, end } }

fn bend(from: Stop, to: Stop) -> Curve {
  claim if (from.row - to.row).abs() <= 1 {
    every place: Place { keeps_clear(result, place) }
  }

  ((start, outward), (end, inward)) = (bend_end(from, to), bend_end(to, from))
  Curve { start, outward, inward, end }
}

// Where a thread meets a stop on its way to the `other`, and the point that it heads for.
fn bend_end(stop: Stop, other: Stop) -> (Point, Point) {
  side = if stop.is_gap { 0 } else if other.x < stop.x { -1 } else { 1 }
  across = (other.x - stop.x).abs()
  (lean, pull) = (max(8, across / 5), min(36, 14 + across / 6))
  (x, y) = (stop.x + side * 14, edge(stop.row, other.row))
  away = if other.row > stop.row { pull } else { -pull }
  (Point { x, y }, Point { x: x + side * lean, y: y + away })
}
