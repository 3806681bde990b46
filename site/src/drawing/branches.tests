import ../rules/samples { profile, soft }
import ../story/playing { Whim, played }
import ../story/tree { relatives }

test "in any album, everyone has one place, next to their partner or below their parents" (
  seed: u32,
  whims: [(u8, Whim); 8],
  number: u8,
) {
  set_time_limit(5m)
  whole = played(seed, whims).album
  book = whole.as_of(whole.pages.size - 1 - Int(number) % whole.pages.size)
  ids = relatives(book).map(it => it.id)
  places = lay_out(book, ids)
  expect places.map(it => it.id).sorted() == ids.sorted() and places.map(it => it.x).min() == 48
  at = Map.of(places, it => (it.id, it))

  for place in places {
    member = book.person(place.id)
    if member.origin == :arrived(:founder) { expect place.row == 0 }
    if member.origin is :arrived(:partner_of(other)) {
      expect at[other].row == place.row and (at[other].x - place.x).abs() == 96
    }

    expect member.parents().all(parent => at[parent].row == place.row - 1)

    // Their children go from the eldest, with nobody else's among them.
    children = ids.filter(id => book.person(id).parents().has(place.id))
    if children.is_empty() { continue }
    (left, right) = (at[children[0]].x, at[children[children.size - 1]].x)
    expect children
      == places
        .filter(it => it.row == place.row + 1 and left <= it.x <= right)
        .map(it => it.id)
        .filter(id => not book.person(id).parents().is_empty())
    expect left - 48 <= place.x <= right + 48
  }
}

test "someone who outlives a partner has one on each side, and so can a partner" {
  var book = Album()
  ada = book.welcome(profile("Ada", 1860), soft, :founder)
  first = book.welcome(profile("Bea", 1862), soft, :partner_of(ada))
  second = book.welcome(profile("Cora", 1858), soft, :partner_of(ada))
  third = book.welcome(profile("Dot", 1863), soft, :partner_of(second))
  pip = book.welcome(profile("Pip", 1887), soft, :adopted_by([first, ada]))
  expect lay_out(book, [second, ada, first, third, pip]).map(it => (it.id, it.row, it.x))
    == [(third, 0, 48), (second, 0, 144), (ada, 0, 240), (first, 0, 336), (pip, 1, 288)]
}

test "a save that was edited to have strangers in it still has a place for each" {
  var book = Album()
  ada = book.welcome(profile("Ada", 1860), soft, :founder)
  unseen = book.welcome(profile("Bea", 1861), soft, :founder)
  cora = book.welcome(profile("Cora", 1862), soft, :partner_of(unseen))
  dot = book.welcome(profile("Dot", 1886), soft, :adopted_by([]))
  pip = book.welcome(profile("Pip", 1887), soft, :adopted_by([cora, ada]))
  expect lay_out(book, [ada, cora, dot, pip]).map(it => (it.id, it.row, it.x))
    == [(ada, 0, 48), (cora, 0, 144), (dot, 0, 240), (pip, 1, 144)]
}
