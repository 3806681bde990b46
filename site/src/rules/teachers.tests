import ./page { Home }
import ./samples { anton, clara, conductors_album, ilse, mina, profile, soft, stay }

test "the old conductor's grimace is found on his adopted granddaughter" {
  expect lessons(conductors_album().pages, mina, :grimace)
    == [Lesson { learner: mina, teacher: anton, page: 7 }]
}

test "an early page has the trail that was true at the time" {
  pages = conductors_album().pages
  expect lessons(pages[..5], mina, :grin).map(it => it.teacher) == [clara, ilse]
  expect lessons(pages[..5], mina, :grimace).is_empty()
}

test "an expression that was dropped keeps its trail, even if a pursuit brings it back" {
  var book = conductors_album()
  expect lessons(book.pages, mina, :grin).map(it => it.teacher) == [clara, ilse]
  book.add_page([stay(mina, :farm, :baking)])
  expect lessons(book.pages, mina, :grin).map(it => it.teacher) == [clara, ilse]
}

test "what a child sees of an expression after they last wear it doesn't count" {
  var book = conductors_album()
  pip = book.welcome(profile("Pip", 1934), soft, :adopted_by([mina]))
  adults = [stay(clara, :flat, :clowning), stay(mina, :farm, :baking), stay(anton, :farm, :ease)]
  for home in [Home.flat, :farm] { book.add_page(adults + [stay(pip, home, :ease)]) }
  expect book.pages[10].child(pip)?.expression == :grimace
  expect lessons(book.pages, pip, :grin)[0] == Lesson { learner: pip, teacher: clara, page: 9 }

  // Once Pip grins again, the years between count too.
  for home in [Home.farm, :flat] { book.add_page(adults[..2] + [stay(pip, home, :ease)]) }
  expect lessons(book.pages, pip, :grin)[0] == Lesson { learner: pip, teacher: mina, page: 11 }
}

test "an expression that came with a pursuit has no teacher" {
  pages = conductors_album().pages
  expect lessons(pages, mina, :squint).is_empty()
  expect lessons(pages, anton, :grimace).is_empty()
}

test "of two who wore an expression, the teacher is the one who was seen more over all the years" {
  var book = conductors_album()
  pip = book.welcome(profile("Pip", 1931), soft, :adopted_by([mina]))
  adults = [stay(clara, :flat, :clowning), stay(mina, :farm, :baking)]

  // Nine years at two hours a day come to less than six years at five.
  for home in [Home.flat, :flat, :farm, :farm] { book.add_page(adults + [stay(pip, home, :ease)]) }
  expect lessons(book.pages[..11], pip, :grin).map(it => it.teacher) == [clara, ilse]
  expect lessons(book.pages, pip, :grin) == [
    Lesson { learner: pip, teacher: mina, page: 12 },
    Lesson { learner: mina, teacher: clara, page: 4 },
    Lesson { learner: clara, teacher: ilse, page: 3 },
  ]
}
