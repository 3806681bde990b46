import ../rules/samples { anton, clara, conductors_album, man, mina, profile, sharp, soft, stay }

test "a plan leaves out someone whose last photograph has been taken" {
  next = Plan.unchanged(conductors_album())
  expect next.choice(anton) is none
  expect next.choices == [
    Choice { person: clara, home: :flat, pursuit: :cards },
    Choice { person: mina, home: :cottage, pursuit: :sailing },
  ]
}

test "someone single can adopt, but can't have a baby" {
  book = conductors_album()
  var next = Plan.unchanged(book)
  next.hope_for(book, mina, :baby)
  expect next.headcount() == 2
  next.hope_for(book, mina, :adoption)
  expect next.headcount() == 3
  next.give_up_hope(mina)
  expect next == Plan.unchanged(book)
}

test "each hope is allowed at just the ages that the README gives" {
  age = each(1..80)
  var book = Album()
  single = book.welcome(profile("Ada", 1890 - age), sharp, :founder)
  husband = book.welcome(man("Ben", 1860), sharp, :founder)
  wife = book.welcome(profile("Cora", 1890 - age), soft, :partner_of(husband))
  book.add_page([single, husband, wife].map(id => stay(id, :house, :baking)))

  next = Plan.unchanged(book)
  suitor = Hope.partner(Stranger { profile: man("Dan", 1860), bones: soft, pursuit: :cards })
  expect next.allows(book, single, suitor) == (18 <= age <= 69)
  expect next.allows(book, single, :adoption) == (21 <= age <= 50)
  expect next.allows(book, wife, :baby) == (18 <= age <= 42)
  expect not next.allows(book, husband, :baby)
}
