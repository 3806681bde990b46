import ../rules/habits { Lines }
import ../rules/page { Adult, Portrait }
import ./playing { Whim, indulge }

const pip = 0
const in_order = [Expression.grin, :smirk, :frown, :grimace, :squint, :wonder]

fn sailor(person: Id, expression: Expression) -> Adult {
  Adult {
    portrait: Portrait { person, age: 23, home: :house, expression, lines: Lines() },
    pursuit: :sailing,
  }
}

// Pip sees each expression for these hours a day, copies one, and grows up to squint.
fn shares_of(hours: [Int], copied: Expression) -> List<Share> {
  var adults = List<Adult>()
  for i, expression in in_order {
    for _ in 0..hours[i] { adults.push(sailor(adults.size + 1, expression)) }
  }

  child = Portrait { person: pip, age: 18, home: :house, expression: copied, lines: Lines() }
  last_as_child = Page { year: 1890, adults, children: [child] }
  grown = Page { year: 1895, adults: [sailor(pip, :squint)], children: [] }
  shares_seen([last_as_child, grown], pip)
}

// A slow model, which hands out the points one at a time, each to the share that's owed most.
fn expect_fair_shares(hours: [Int], copied: Expression) {
  total = hours.sum()
  var points = [0; 6]
  for _ in 0..100 {
    owed =
      List.filled_by(6, i => (100 * hours[i] - points[i] * total, hours[i], in_order[i] == copied))
    points[owed.find_max_by(it => it) else panic("there are six")] += 1
  }

  largest_first = [0, 1, 2, 3, 4, 5].filter(i => hours[i] > 0).sorted_by(i => -hours[i])
  expect shares_of(hours, copied)
    == largest_first.map(i => Share { expression: in_order[i], percent: points[i] })
}

test "any childhood's shares are those of the slow model" (hours: [u8; 6], copied: Expression) {
  expect_fair_shares(hours.map(it => Int(it)), copied)
}

test "so are those of every small childhood, where remainders often tie" {
  set_time_limit(2m)
  hours = [each(0..6), each(0..6), 0, each(0..6), each(0..2), each(0..2)]
  expect_fair_shares(hours, each(Expression.smirk, :wonder))
}

test "a spare point goes to the larger share, then to the one that's copied, and then in order" {
  expect shares_of([1, 0, 0, 0, 0, 7], :grin).map(it => it.percent) == [88, 12]
  expect shares_of([1, 0, 0, 0, 1, 1], :wonder).map(it => it.percent) == [33, 33, 34]
  expect shares_of([1, 1, 1, 1, 1, 1], :wonder).map(it => it.percent) == [17, 17, 17, 16, 16, 17]
}

test "in any album, a baby's forecast is what their first photograph then shows" (
  seed: u32,
  whims: [(u8, Whim); 8],
) {
  set_time_limit(5m)
  var tale = Story(seed)
  for _ in 0..seed % 10 { tale.turn_page() }
  for (place, whim) in whims { indulge(edit tale, place, whim) }
  if not tale.can_turn() { return }
  var later = copy tale
  later.turn_page()

  // The newcomers join the family in the order of the hopes that brought them.
  future = outlook(tale)
  var newcomer = tale.album.family.people.size
  for choice in tale.plan.choices {
    forecast = expected_baby(tale.album, future, choice.person)
    expect (forecast is not none) == (choice.hope is some(:baby | :adoption))
    if forecast is some(baby) {
      expect later.album.pages.last()?.child(newcomer) == baby
      expect shares_seen(future.pages, baby.person) == shares_seen(later.album.pages, newcomer)
    }

    if choice.hope is not none { newcomer += 1 }
  }
}
