// Where each person goes in the family tree. Lengths are in sixteenths of the drawing's font size.
import ../rules/album { Album }
import ../rules/person { Id }

// The room that each person has. Their portrait and name keep within it.
pub const column_width = 96
pub const row_height = 152

// `x` is the middle of their portrait.
pub data Place { key id: Id, row: Int, x: Int }

spec fn are_apart(places: [Place]) -> Bool {
  every later, one in places {
    every i in 0..later {
      places[i].row != one.row or (places[i].x - one.x).abs() >= column_width
    }
  }
}

// `ids` has everyone in the tree, with the eldest first. The result is in reading order.
pub fn lay_out(book: Album, ids: [Id]) -> List<Place> {
  claim are_apart(result)

  roots = ids.filter(id => not (reached_through(book, id) is some(other) and ids.has(other)))
  places = branches(book, ids, roots, 0)
  leftmost = places.map(it => it.x).min() else return []
  shifted(places, column_width / 2 - leftmost).sorted_by(it => (it.row, it.x))
}

// Whoever someone joined, or else the first of their parents.
fn reached_through(book: Album, id: Id) -> Id? {
  book.person(id).joined() else try book.person(id).parents().first()
}

// The branches that begin with these people, from left to right.
fn branches(book: Album, ids: [Id], heads: [Id], row: Int) -> List<Place> {
  claim are_apart(result) and every it in result { it.row >= row }

  var places = List<Place>()
  for head in heads { places = beside(places, branch(book, ids, head, row)) }
  places
}

// Someone and their partners, centered over all who descend from them.
fn branch(book: Album, ids: [Id], head: Id, row: Int) -> List<Place> {
  claim are_apart(result) and every it in result { it.row >= row }

  line = with_partners(book, ids, head)
  elders = List.filled_by(line.size, i => Place { id: line[i], row, x: i * column_width })
  children = ids.filter(id => book.person(id).parents().first() is some(it) and line.has(it))
  if children.is_empty() { return elders }

  below = branches(book, ids, children, row + 1)
  offset = [children[0], children[children.size - 1]].sum(
    id => middle(below, [id]) - middle(elders, book.person(id).parents())
  )

  shifted(elders, offset / 2) + below
}

// A first partner goes on the right and a second on the left, so that each is next to whoever they
// joined. A partner who is widowed can find another too.
fn with_partners(book: Album, ids: [Id], id: Id) -> List<Id> {
  var line: List<Id> = [id]
  for i, partner in ids.filter(it => book.person(it).joined() == id).sorted() {
    theirs = with_partners(book, ids, partner)
    line = if i == 0 { line + theirs } else { theirs.reversed() + line }
  }

  line
}

// Moves `right` along until it clears `left` in every row.
fn beside(left: [Place], right: [Place]) -> List<Place> {
  claim if are_apart(left) and are_apart(right) { are_apart(result) }

  var distance = 0
  for done, one in left {
    invariant every it in left[..done] { is_cleared(it, right, distance) }

    for checked, other in right {
      invariant every it in left[..done] { is_cleared(it, right, distance) }
      invariant is_cleared(one, right[..checked], distance)

      if one.row == other.row { distance = max(distance, one.x + column_width - other.x) }
    }
  }

  left + shifted(right, distance)
}

spec fn is_cleared(place: Place, others: [Place], distance: Int) -> Bool {
  every it in others {
    it.row != place.row or it.x + distance >= place.x + column_width
  }
}

fn shifted(places: [Place], distance: Int) -> List<Place> {
  places.map(it => Place { ..it, x: it.x + distance })
}

// The point that's midway between these people.
pub fn middle(places: [Place], ids: [Id]) -> Int {
  found = places.filter(it => ids.has(it.id))
  found.sum(it => it.x) / found.size
}
