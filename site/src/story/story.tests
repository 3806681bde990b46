import ../rules/habits { Expression }
import ../rules/person { Birth }
import ../rules/samples { man, profile, sharp, soft, stay }
import ../rules/teachers { lessons }
import ./amorys { amorys_in, bea, bertha, leopold, mina }
import ./playing { Whim, played }
import ./slow_childhood { daily_hours_seen }
import ./suitors { suitors }

test "in any whole album, each child copies what they saw most, from whoever showed it most" (
  seed: u32,
  whims: [(u8, Whim); 8],
) {
  set_time_limit(5m)
  book = played(seed, whims).album
  for number, it in book.pages {
    expect it.portraits().size <= most_living
    for child in it.children {
      copied = daily_hours_seen(book, child.person, it.year, child.expression)
      expect copied > 0
        and Expression.all.all(
          other => daily_hours_seen(book, child.person, it.year, other) <= copied
        )

      // A tie goes to the expression that they had, or else to the first in the README's order.
      tied = [Expression.grin, :smirk, :frown, :grimace, :squint, :wonder].filter(
        other => daily_hours_seen(book, child.person, it.year, other) == copied
      )
      had = book.pages.get(number - 1)?.portrait(child.person)?.expression
      expect child.expression == (tied.first_where(other => other == had) else tied[0])

      taught = lessons(book.pages[..number + 1], child.person, child.expression)
      expect not taught.is_empty()
      hours = book.family.people.map(
        adult => daily_hours_seen(book, child.person, it.year, child.expression, only: adult.id)
      )
      expect hours[taught[0].teacher] == hours.max()
    }
  }
}

test "in any whole album, each expression of a childhood leads to whoever had shown it most" (
  seed: u32,
  whims: [(u8, Whim); 8],
) {
  set_time_limit(5m)
  book = played(seed, whims).album
  for member in book.family.people {
    for worn in Expression.all {
      taught = lessons(book.pages, member.id, worn)
      last = book.pages.last_where(it => it.child(member.id)?.expression == worn) else {
        expect taught.is_empty()
        continue
      }

      // In a tie, it's the first to have reached those hours, on the page where they did.
      var most = 0, expected: (Id, Int)? = none
      for number, it in book.pages.filter(it => it.year <= last.year) {
        for id in it.adults.map(adult => adult.portrait.person) {
          hours = daily_hours_seen(book, member.id, it.year, worn, only: id)
          if hours > most { (most, expected) = (hours, some((id, number))) }
        }
      }

      expect expected is some((teacher, number))
        and taught[0].teacher == teacher
        and taught[0].page == number
    }
  }
}

test "in any whole album, each year of a childhood goes to the next photograph's expression" (
  seed: u32,
  whims: [(u8, Whim); 8],
) {
  set_time_limit(5m)
  book = played(seed, whims).album
  for it in book.pages {
    for child in it.children {
      born = book.person(child.person).profile.born
      years = List.filled_by(min(child.age, 15), age => {
        book.pages.first_where(next => next.year > born + age)?.child(child.person)?.expression
      })

      for worn in Expression.all {
        expect child.lines.years_of(worn) == years.count(expression => expression == worn)
      }
    }
  }
}

// The seeds below 500 whose families die out when they're left to themselves.
const dying_out: List<Int> = [84, 175, 223, 256, 292, 339, 417, 418, 497]

test "of 500 families that are left to themselves, nine die out and the rest reach 2025" {
  set_time_limit(5m)
  ended_early = List
    .filled_by(500, seed => seed)
    .filter(seed => played(u32(seed), []).album.pages.last()?.year != 2025)
  expect ended_early == dying_out
}

test "a family only dies out when the last of them has lived to be old" {
  book = played(u32(each(dying_out)), []).album
  last = book.pages[book.pages.size - 1].portraits()
  expect not last.is_empty()
  expect last.all(it => it.age >= max(70, book.person(it.person).profile.lifespan))
}

test "a family that's left to itself repeats no name" {
  people = played(u32(each(0..20)), []).album.family.people
  expect Set.of(people.map(it => it.profile.name)).size == people.size
}

test "a family that has no more children ends early, and no page can be added" {
  var tale = Story(1)
  for _ in 0..page_count {
    tale.plan = Plan.unchanged(tale.album)
    tale.turn_page()
  }

  expect tale.is_over() and tale.album.pages.size < page_count
  expect tale.album.pages.all(it => not it.adults.is_empty())
}

test "a saved story reads back, unless its plan is for other people" {
  var tale = played(3, [])
  expect read_saved(json.encode(tale)) == tale
  tale.plan = Story(3).plan
  expect read_saved(json.encode(tale)) is none
  expect read_saved(json.encode(Story { seed: 0, album: Album(), plan: Plan { choices: [] } }))
    is none
}

// Whether the first album's save is still read once this text in it has been replaced.
fn is_read_with(text: Str, replacement: Str) -> Bool {
  saved = json.encode(amorys_in(1920))
  expect saved.contains(text) and read_saved(saved) is not none
  read_saved(saved.replace(text, replacement)) is not none
}

test "a save is refused if a child wears what they didn't see most, or lives alone" {
  portrait = "\"person\":{bea}," + `"age":3,"home":"flat","expression":"smirk"`

  // Nobody squints, and she sees less of Mabel's grin than of Felix's smirk.
  expect not is_read_with(portrait, portrait.replace("smirk", "squint"))
  expect not is_read_with(portrait, portrait.replace("smirk", "grin"))

  // Nobody else lives at the farm, and nobody smirks at the cottage.
  expect not is_read_with(portrait, portrait.replace("flat", "farm"))
  expect not is_read_with(portrait, portrait.replace("flat", "cottage"))
}

test "any story that can be played reads back" (seed: u32, whims: [(u8, Whim); 8]) {
  set_time_limit(5m)
  tale = played(seed, whims)
  expect read_saved(json.encode(tale)) == tale
}

test "a save is refused if one person is both of a baby's birth parents" {
  // Mabel has every bone from Leopold, so no other rule is broken by making him her mother too.
  rest = ",\"father\":{leopold}," + `"nose":"father","jaw":"father","brows":"father"`
  expect not is_read_with("\"mother\":{bertha}{rest}", "\"mother\":{leopold}{rest}")
}

test "a save is refused if someone would die before 70" {
  expect is_read_with(`"born":1887,"lifespan":86`, `"born":1887,"lifespan":70`)
  expect not is_read_with(`"born":1887,"lifespan":86`, `"born":1887,"lifespan":69`)
}

test "a save is refused if the suitor in its plan is a child, or not yet born" {
  (born, is_read) = each((1856, true), (1902, true), (1855, false), (1903, false), (1930, false))
  var tale = amorys_in(1920)
  var suitor = suitors(tale.seed, tale.album, tale.plan, mina)[0]
  suitor.profile.born = born
  tale.apply(:hope_for(mina, :partner(suitor)), tale.stage())
  expect (read_saved(json.encode(tale)) is not none) == is_read
}

test "a save is refused if its plan would bring a nineteenth person" {
  var tale = amorys_in(1920)
  while not tale.plan.is_full() {
    tale.turn_page()
    for choice in copy tale.plan.choices {
      tale.apply(:hope_for(choice.person, :adoption), tale.stage())
    }
  }

  expect read_saved(json.encode(tale)) == tale
  place = tale.plan.choices.find_where(
    it => it.hope is none and tale.plan.allows(tale.album, it.person, :adoption)
  ) else panic("someone was turned away")
  tale.plan.choices[place].hope = :adoption
  expect read_saved(json.encode(tale)) is none
}

test "a save is refused if a bone would lead to a parent who has no photograph" {
  var book = Album()
  mother = book.welcome(profile("Ada", 1860), sharp, :founder)
  father = book.welcome(man("Ben", 1860), soft, :partner_of(mother))
  child = book.add_baby(profile("Cora", 1887), Birth {
    mother,
    father,
    nose: :father,
    jaw: :mother,
    brows: :mother,
  })

  is_father_there = each(true, false)
  sitters: List<Id> = if is_father_there { [mother, father, child] } else { [mother, child] }
  book.add_page(sitters.map(id => stay(id, :house, :baking)))
  tale = Story { seed: 0, album: book, plan: Plan.unchanged(book) }
  expect (read_saved(json.encode(tale)) is not none) == is_father_there
}

test "a save is refused if Mina vanishes at 23" {
  var tale = amorys_in(1920)
  tale.plan.choices.retain(it => it.person != mina)
  tale.turn_page()
  expect read_saved(json.encode(tale)) is none
}

test "a save is refused if a page has nobody on it, or someone who would be dead" {
  // Ada's last photograph is the first in which she's 80 or more.
  (age, is_there, is_read) =
    each((84, true, true), (84, false, false), (85, true, false), (Int.max_value(), true, false))
  var book = Album()
  ada = book.welcome(profile("Ada", 1890 - age), sharp, :founder)
  book.add_page([stay(ada, :house, :baking)].filter(_ => is_there))
  tale = Story { seed: 0, album: book, plan: Plan.unchanged(book) }
  expect (read_saved(json.encode(tale)) is not none) == is_read
}

test "a save with another lifespan is read only if that life fits the photographs" (
  seed: u32,
  place: u8,
  years: u8,
) {
  set_time_limit(5m)
  tale = played(seed, [])
  member = tale.album.person(Int(place) % tale.album.family.people.size)
  lifespan = 70 + Int(years) % 19
  (name, sex, born) = (member.profile.name, member.profile.sex.name, member.profile.born)
  field = "\"{name}\",\"sex\":\"{sex}\",\"born\":{born},\"lifespan\":"
  saved = json.encode(tale).replace("{field}{member.profile.lifespan}", "{field}{lifespan}")

  // The dead reach their lifespan in just one photograph, and the living in none.
  reached =
    tale.album.pages.count(it => it.portrait(member.id) is some(seen) and seen.age >= lifespan)
  is_alive = tale.plan.choice(member.id) is not none
  expect (read_saved(saved) is not none) == (reached == if is_alive { 0 } else { 1 })
}
