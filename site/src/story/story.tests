import ../rules/habits { Expression }
import ../rules/teachers { lessons }
import ./calendar { page_count }
import ./plan { most_living }
import ./playing { Whim, played }
import ./slow_childhood { daily_hours_seen }

test "in any whole album, each child copies what they saw most, from whoever showed it most" (
  seed: u32,
  whims: [(u8, Whim); 8],
) {
  set_time_limit(5m)
  book = played(seed, whims).album
  for number, it in book.pages {
    expect it.portraits().size <= most_living
    for child in it.children {
      copied = daily_hours_seen(book, child.person, it.year, child.expression)
      expect copied > 0
        and Expression.all.all(
          other => daily_hours_seen(book, child.person, it.year, other) <= copied
        )

      // A tie goes to the expression that they had, or else to the first in the README's order.
      tied = [Expression.grin, :smirk, :frown, :grimace, :squint, :wonder].filter(
        other => daily_hours_seen(book, child.person, it.year, other) == copied
      )
      had = book.pages.get(number - 1)?.portrait(child.person)?.expression
      expect child.expression == (tied.first_where(other => other == had) else tied[0])

      taught = lessons(book.pages[..number + 1], child.person, child.expression)
      expect not taught.is_empty()
      hours = book.family.people.map(
        adult => daily_hours_seen(book, child.person, it.year, child.expression, only: adult.id)
      )
      expect hours[taught[0].teacher] == hours.max()
    }
  }
}

test "in any whole album, each expression of a childhood leads to whoever had shown it most" (
  seed: u32,
  whims: [(u8, Whim); 8],
) {
  set_time_limit(5m)
  book = played(seed, whims).album
  for member in book.family.people {
    for worn in Expression.all {
      taught = lessons(book.pages, member.id, worn)
      last = book.pages.last_where(it => it.child(member.id)?.expression == worn) else {
        expect taught.is_empty()
        continue
      }

      // In a tie, it's the first to have reached those hours, on the page where they did.
      var most = 0, expected: (Id, Int)? = none
      for number, it in book.pages.filter(it => it.year <= last.year) {
        for id in it.adults.map(adult => adult.portrait.person) {
          hours = daily_hours_seen(book, member.id, it.year, worn, only: id)
          if hours > most { (most, expected) = (hours, some((id, number))) }
        }
      }

      expect expected is some((teacher, number))
        and taught[0].teacher == teacher
        and taught[0].page == number
    }
  }
}

test "in any whole album, each year of a childhood goes to the next photograph's expression" (
  seed: u32,
  whims: [(u8, Whim); 8],
) {
  set_time_limit(5m)
  book = played(seed, whims).album
  for it in book.pages {
    for child in it.children {
      born = book.person(child.person).profile.born
      years = List.filled_by(min(child.age, 15), age => {
        book.pages.first_where(next => next.year > born + age)?.child(child.person)?.expression
      })

      for worn in Expression.all {
        expect child.lines.years_of(worn) == years.count(expression => expression == worn)
      }
    }
  }
}

// The seeds below 500 whose families die out when they're left to themselves.
const dying_out: List<Int> = [84, 175, 223, 256, 292, 339, 417, 418, 497]

test "of 500 families that are left to themselves, nine die out and the rest reach 2025" {
  set_time_limit(5m)
  ended_early = List
    .filled_by(500, seed => seed)
    .filter(seed => played(u32(seed), []).album.pages.last()?.year != 2025)
  expect ended_early == dying_out
}

test "a family only dies out when the last of them has lived to be old" {
  book = played(u32(each(dying_out)), []).album
  last = book.pages[book.pages.size - 1].portraits()
  expect not last.is_empty()
  expect last.all(it => it.age >= max(70, book.person(it.person).profile.lifespan))
}

test "a family that's left to itself repeats no name" {
  people = played(u32(each(0..20)), []).album.family.people
  expect Set.of(people.map(it => it.profile.name)).size == people.size
}

test "a family that has no more children ends early, and no page can be added" {
  var tale = Story(1)
  for _ in 0..page_count {
    tale.plan = Plan.unchanged(tale.album)
    tale.turn_page()
  }

  expect tale.is_over() and tale.album.pages.size < page_count
  expect tale.album.pages.all(it => not it.adults.is_empty())
}
