import ./habits { Lines, Pursuit }

fn adult(person: Id, home: Home, pursuit: Pursuit) -> Adult {
  expression = pursuit.expression else :grin
  Adult { portrait: Portrait { person, age: 40, home, expression, lines: Lines() }, pursuit }
}

fn page_with_child(age: Int, home: Home) -> Page {
  Page {
    year: 1900 + age,
    adults: [adult(0, :house, :baking), adult(1, :house, :clowning), adult(2, :farm, :sailing)],
    children: [Portrait { person: 3, age, home, expression: :wonder, lines: Lines() }],
  }
}

test "a child sees the adults of their own home, from birth until fifteen" {
  pages = [
    page_with_child(2, :house),
    page_with_child(7, :farm),
    page_with_child(12, :farm),
    page_with_child(17, :house),
  ]

  // Five years at the house with a baker and a clown, and ten at the farm with a sailor.
  expect hours_seen(pages, 3, :grin) == (2 + 3) * 365 * (5 + 2)
  expect hours_seen(pages, 3, :squint) == 10 * 365
  expect hours_seen(pages, 3, :wonder) == 0
}

test "an adult picks up nothing" {
  expect hours_seen([page_with_child(7, :house)], 1, :grin) == 0
}
