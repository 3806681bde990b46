import ../rules/habits { Expression }
import ../rules/samples { profile, soft, stay }
import ../rules/sitting { Stay }
import ./amorys { amorys_in }
import ./playing { Whim, played }
import ./slow_childhood { daily_hours_seen }
import ./story { Story }

test "in any album, every page's album is the one that there was when that page was new" (
  seed: u32,
) {
  set_time_limit(5m)
  var tale = Story(seed), earlier = List<Album>()
  while not tale.is_over() {
    earlier.push(tale.album)
    tale.turn_page()
  }

  for it in earlier { expect tale.album.as_of(it.pages.size - 1) == it }
}

test "in any album, a page's tree has everyone so far in their latest portrait, and who raised them" (
  seed: u32,
  whims: [(u8, Whim); 8],
  place: u8,
) {
  set_time_limit(5m)
  book = played(seed, whims).album
  number = Int(place) % book.pages.size
  past = book.as_of(number)
  var latest = Map<Id, Relative>()
  for page in 0..=number {
    for portrait in book.pages[page].portraits() {
      latest[portrait.person] = Relative { id: portrait.person, page, portrait }
    }
  }

  seniority = Map.of(book.family.people, it => (it.id, (it.profile.born, it.profile.name)))
  expect relatives(past) == latest.values().sorted_by(it => seniority[it.id])

  for id in latest.keys() {
    hours = book.family.people.map(elder => if book.pages.any(it => it.child(id) is not none) {
      Expression.all.sum(it => daily_hours_seen(book, id, 1890 + 5 * number, it, only: elder.id))
    } else {
      0
    })

    expect raisers(past, id)
      == seniority.keys().filter(it => hours[it] > 0).sorted_by(it => (-hours[it], seniority[it]))
  }
}

test "people who were born in the same year go by name, and someone with no photograph is left out" {
  var book = Album()
  zoe = book.welcome(profile("Zoe", 1860), soft, :founder)
  _ = book.welcome(profile("Unseen", 1850), soft, :founder)
  ada = book.welcome(profile("Ada", 1860), soft, :partner_of(zoe))
  pip = book.welcome(profile("Pip", 1887), soft, :adopted_by([zoe, ada]))
  book.add_page([zoe, ada, pip].map(id => stay(id, :house, :baking)))
  expect relatives(book).map(it => it.id) == [ada, zoe, pip] and raisers(book, pip) == [ada, zoe]
}

test "the name that they go by is the one on that page, whatever its capitals" {
  var book = Album()
  ada = book.welcome(profile("Ada", 1860), soft, :founder)
  meg = book.welcome(profile("Meg", 1860), soft, :partner_of(ada))
  for name in ["Ada", "Zoe", "bea"] {
    book.add_page([
      Stay { ..stay(ada, :house, :baking), goes_by: name },
      stay(meg, :house, :baking),
    ])
  }

  expect [0, 1, 2].map(number => relatives(book.as_of(number))[0].id) == [ada, meg, ada]
}

test "a year of death is given from the last photograph on" {
  book = amorys_in(2025).album
  (number, expected) = each((9, "born 1855"), (10, "1855–1940"), (27, "1855–1940"))
  past = book.as_of(number)
  expect dates(past, relatives(past)[0].portrait) == expected
}
