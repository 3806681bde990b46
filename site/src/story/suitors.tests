import ../rules/samples { clara, conductors_album, mina }
import ./plan { Hope }
import ./story { Story }

test "whoever else courts, a chosen suitor is still offered, and no name is offered twice" (
  seed: u32,
  picks: [(u8, u8); 6],
) {
  set_time_limit(5m)
  var tale = Story(seed)
  for _ in 0..seed % 12 { tale.turn_page() }
  book = tale.album
  var next = copy tale.plan
  singles = next.choices.map(it => it.person).filter(id => next.can_court(book, id))
  if singles.is_empty() { return }

  for (place, which) in picks {
    id = singles[Int(place) % singles.size]
    next.hope_for(book, id, :partner(suitors(seed, book, next, id)[which % 6]))
  }

  for id in singles {
    offered = suitors(seed, book, next, id)
    expect Set.of(offered.map(it => it.profile.name)).size == 6
    if next.choice(id)?.hope is some(:partner(chosen)) { expect offered.has(chosen) }
  }
}

test "a suitor whose name was taken after they were offered is chosen under another" {
  book = conductors_album()
  var next = Plan.unchanged(book)
  suitor = suitors(1, book, next, mina)[3]
  if each(true, false) {
    next.choices[0].goes_by = suitor.profile.name.lower_ascii()
  } else {
    next.hope_for(book, clara, :partner(suitor))
  }

  next.hope_for(book, mina, :partner(suitor))
  some(:partner(chosen)) = next.choice(mina)?.hope else panic("the choice was made")
  expect chosen.is_same_but_for_name(suitor) and chosen.profile.name != suitor.profile.name
  expect suitors(1, book, next, mina)[3] == chosen

  // Their own name doesn't count against them.
  next.hope_for(book, mina, :partner(chosen))
  expect next.choice(mina)?.hope == Hope.partner(chosen)
}
