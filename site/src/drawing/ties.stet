// The lines between people in the family tree, as SVG paths.
import ../rules/album { Album }
import ../rules/person { Id }
import ./branches { Place, middle, row_height }

// These agree with views/tree_drawing.css, and are measured from the top middle of a place.
const half_portrait_width = 28
const portrait_middle = 35
const below_dates = 110

pub table Bond | label: Str {
  partners     | "Partners"
  birth        | "Birth"
  adoption     | "Adoption"
}

// The line by which someone belongs to the family, and who is at its other end.
pub data Tie { key id: Id, from: List<Id>, bond: Bond, path: Text }

pub fn ties(book: Album, places: [Place]) -> List<Tie> {
  places.filter_map(it => partner_tie(book, places, it) else try child_tie(book, places, it))
}

fn partner_tie(book: Album, places: [Place], place: Place) -> Tie? {
  joined = try book.person(place.id).joined()
  other = try places.first_where(it => it.id == joined)
  left = min(place.x, other.x) + half_portrait_width
  right = max(place.x, other.x) - half_portrait_width
  y = place.row * row_height + portrait_middle
  path = "M {left} {y - 2} H {right} M {left} {y + 2} H {right}"
  Tie { id: place.id, from: [joined], bond: :partners, path }
}

fn child_tie(book: Album, places: [Place], child: Place) -> Tie? {
  parents = book.person(child.id).parents()
  if parents.is_empty() { return none }
  top = (child.row - 1) * row_height
  stem = middle(places, parents)
  start = if parents.size == 1 { below_dates } else { portrait_middle + 2 }

  bar = below_dates + if passes_another_stem(book, places, child) { 19 } else { 10 }
  Tie {
    id: child.id,
    from: parents,
    bond: if book.person(child.id).is_adopted() { :adoption } else { :birth },
    path: "M {stem} {top + start} V {top + bar} H {child.x} V {top + row_height}",
  }
}

// Someone can have children both alone and with a partner, and one's bar may then have to duck
// under the other's. This is whether a child's bar does.
fn passes_another_stem(book: Album, places: [Place], child: Place) -> Bool {
  stems = places
    .filter(it => it.row == child.row and not book.person(it.id).parents().is_empty())
    .map(it => (middle(places, book.person(it.id).parents()), it.x))
  own = middle(places, book.person(child.id).parents())
  ends = stems.filter(it => it.0 == own).map(it => it.1)
  stems.any(((stem, _)) => stem != own and ends.any(x => min(x, own) <= stem <= max(x, own)))
}

// A thread is a curve, which no family line is, and it meets a place to one side of them.
pub fn thread(places: [Place], from: Id, to: Id) -> Text? {
  (start, end) =
    (try places.first_where(it => it.id == from), try places.first_where(it => it.id == to))
  (leaving, outward) = thread_end(start, end)
  (arriving, inward) = thread_end(end, start)
  "M {leaving} C {outward} {inward} {arriving}"
}

// Where a thread meets a place on its way to the `other`, and the point that it heads for.
fn thread_end(place: Place, other: Place) -> (Text, Text) {
  side = if other.x < place.x { -1 } else { 1 }
  across = (other.x - place.x).abs()
  (lean, pull) = (max(8, across / 5), min(36, 14 + across / 6))
  (x, top) = (place.x + side * 14, place.row * row_height)
  (y, away) = if other.row > place.row { (top + below_dates, pull) } else { (top - 2, -pull) }
  ("{x} {y}", "{x + side * lean} {y + away}")
}
