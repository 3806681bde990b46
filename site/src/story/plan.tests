import ../rules/samples { anton, clara, conductors_album, mina }

test "a plan leaves out someone whose last photograph has been taken" {
  next = Plan.unchanged(conductors_album())
  expect next.choice(anton) is none
  expect next.choices == [
    Choice { person: clara, home: :flat, pursuit: :cards },
    Choice { person: mina, home: :cottage, pursuit: :sailing },
  ]
}

test "someone single can adopt, but can't have a baby" {
  book = conductors_album()
  var next = Plan.unchanged(book)
  next.hope_for(book, mina, :baby)
  expect next.headcount() == 2
  next.hope_for(book, mina, :adoption)
  expect next.headcount() == 3
  next.give_up_hope(mina)
  expect next == Plan.unchanged(book)
}
