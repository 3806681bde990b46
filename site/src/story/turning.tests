import ../rules/album { Refusal }
import ../rules/samples { clara, conductors_album, mina }
import ./plan { Hope }
import ./suitors { suitors }

// These two join the conductor's family of four.
const minas_partner = 4
const minas_child = 5

// Mina, who is 23, settles down with the suitor at this place in the list.
fn after_wedding(place: Int) -> Album {
  book = conductors_album()
  var next = Plan.unchanged(book)
  next.hope_for(book, mina, :partner(suitors(1, book, next, mina)[place]))
  turned(1, book, next)
}

test "a couple's baby is born during the five years, and lives with its mother" {
  book = after_wedding(5)
  var next = Plan.unchanged(book)
  next.hope_for(book, mina, :baby)
  next.move(mina, :farm)

  later = turned(1, book, next)
  child = later.pages[10].children[0]
  expect child.home == :farm and child.expression == :squint and 1 <= child.age <= 4
  expect later.person(child.person).parents() == [mina, minas_partner]
    and not later.person(child.person).is_adopted()
}

test "two women adopt together, and their child can't be left alone" {
  book = after_wedding(0)
  var next = Plan.unchanged(book)
  expect not next.allows(book, mina, :baby)
  next.hope_for(book, mina, :adoption)

  later = turned(1, book, next)
  expect later.person(minas_child).origin == :arrived(:adopted_by([mina, minas_partner]))
  var careless = Plan.unchanged(later)
  careless.move(minas_child, :house)
  expect careless.has_children_alone(later, :house)
    and not careless.has_children_alone(later, :farm)
  expect turned(1, later, careless) fails Refusal.children_alone(:house)
}

test "someone with a partner can't take another" {
  book = after_wedding(5)
  next = Plan.unchanged(book)
  suitor = Hope.partner(suitors(1, book, next, clara)[0])
  expect next.allows(book, clara, suitor) and not next.allows(book, mina, suitor)
  expect not next.allows(book, minas_partner, suitor)
}

test "a name that's planned goes on the next page and stays, and no suitor is offered with it" {
  book = conductors_album()
  var next = Plan.unchanged(book)
  offered = suitors(1, book, next, mina)[each(0..6)].profile.name
  next.choices[0].goes_by = offered.upper_ascii()
  expect suitors(1, book, next, mina).all(it => it.profile.name != offered)

  later = turned(1, book, next)
  expect turned(1, later, Plan.unchanged(later)).name(clara) == offered.upper_ascii()
}
