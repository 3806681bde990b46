import ./page { Home }
import ./samples { anton, clara, conductors_album, ilse, mina, profile, soft, stay }

test "the old conductor's grimace is found on his adopted granddaughter" {
  expect lessons(conductors_album().pages, mina, :grimace)
    == [Lesson { learner: mina, teacher: anton, page: 7 }]
}

test "an early page has the trail that was true at the time" {
  pages = conductors_album().pages
  expect lessons(pages[..5], mina, :grin).map(it => it.teacher) == [clara, ilse]
  expect lessons(pages, mina, :grin).is_empty()
}

test "an expression that came with a pursuit has no teacher" {
  pages = conductors_album().pages
  expect lessons(pages, mina, :squint).is_empty()
  expect lessons(pages, anton, :grimace).is_empty()
}

test "of two who wore an expression, the teacher is the one who was seen more over all the years" {
  var book = conductors_album()
  pip = book.welcome(profile("Pip", 1931), soft, :adopted_by([mina]))
  adults = [stay(clara, :flat, :clowning), stay(mina, :farm, :baking)]

  // Nine years at two hours a day come to less than six years at five.
  for home in [Home.flat, :flat, :farm, :farm] { book.add_page(adults + [stay(pip, home, :ease)]) }
  expect lessons(book.pages[..11], pip, :grin).map(it => it.teacher) == [clara, ilse]
  expect lessons(book.pages, pip, :grin) == [Lesson { learner: pip, teacher: mina, page: 12 }]
}
