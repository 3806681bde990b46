import ../rules/album { Refusal }
import ../rules/samples { clara, conductors_album, mina }
import ./story { Story }

// Mina, who is 23, settles down with the suitor at this place in the list.
fn after_wedding(place: Int) -> Album {
  book = conductors_album()
  var next = Plan.unchanged(book)
  next.hope_for(book, mina, :partner(suitors(1, book, next, mina)[place]))
  turned(1, book, next)
}

test "a couple's baby is born during the five years, and lives with its mother" {
  book = after_wedding(5)
  var next = Plan.unchanged(book)
  next.hope_for(book, mina, :baby)
  next.move(mina, :farm)

  later = turned(1, book, next)
  child = later.pages[10].children[0]
  expect child.home == :farm and child.expression == :squint and 1 <= child.age <= 4
  expect later.person(child.person).parents() == [3, 4]
    and not later.person(child.person).is_adopted()
}

test "two women adopt together, and their child can't be left alone" {
  book = after_wedding(0)
  var next = Plan.unchanged(book)
  expect not next.allows(book, mina, :baby)
  next.hope_for(book, mina, :adoption)

  later = turned(1, book, next)
  expect later.person(5).origin == :arrived(:adopted_by([3, 4]))
  var careless = Plan.unchanged(later)
  careless.move(5, :house)
  expect careless.has_children_alone(later, :house)
    and not careless.has_children_alone(later, :farm)
  expect turned(1, later, careless) fails Refusal.children_alone(:house)
}

test "someone with a partner can't take another" {
  book = after_wedding(5)
  next = Plan.unchanged(book)
  suitor = Hope.partner(suitors(1, book, next, clara)[0])
  expect next.allows(book, clara, suitor) and not next.allows(book, mina, suitor)
  expect not next.allows(book, 4, suitor)
}

test "whoever else courts, a chosen suitor is still offered, and no name is offered twice" (
  seed: u32,
  picks: [(u8, u8); 6],
) {
  set_time_limit(5m)
  var tale = Story(seed)
  for _ in 0..seed % 12 { tale.turn_page() }
  book = tale.album
  var next = copy tale.plan
  singles = next.choices.map(it => it.person).filter(id => next.can_court(book, id))
  if singles.is_empty() { return }

  for (place, which) in picks {
    id = singles[Int(place) % singles.size]
    next.hope_for(book, id, :partner(suitors(seed, book, next, id)[which % 6]))
  }

  for id in singles {
    offered = suitors(seed, book, next, id)
    expect Set.of(offered.map(it => it.profile.name)).size == 6
    if next.choice(id)?.hope is some(:partner(chosen)) { expect offered.has(chosen) }
  }
}

test "a name that's planned goes on the next page and stays, and no suitor is offered with it" {
  book = conductors_album()
  var next = Plan.unchanged(book)
  offered = suitors(1, book, next, mina)[each(0..6)].profile.name
  next.choices[0].goes_by = offered.upper_ascii()
  expect suitors(1, book, next, mina).all(it => it.profile.name != offered)

  later = turned(1, book, next)
  expect turned(1, later, Plan.unchanged(later)).name(clara) == offered.upper_ascii()
}

test "a suitor whose name was taken after they were offered is chosen under another" {
  book = conductors_album()
  var next = Plan.unchanged(book)
  suitor = suitors(1, book, next, mina)[3]
  if each(true, false) {
    next.choices[0].goes_by = suitor.profile.name.lower_ascii()
  } else {
    next.hope_for(book, clara, :partner(suitor))
  }

  next.hope_for(book, mina, :partner(suitor))
  some(:partner(chosen)) = next.choice(mina)?.hope else panic("the choice was made")
  expect chosen.is_same_but_for_name(suitor) and chosen.profile.name != suitor.profile.name
  expect suitors(1, book, next, mina)[3] == chosen

  // Their own name doesn't count against them.
  next.hope_for(book, mina, :partner(chosen))
  expect next.choice(mina)?.hope == Hope.partner(chosen)
}
