import ../rules/page { Home }
import ../rules/samples { anton, clara, conductors_album, ilse, mina, profile, soft, stay }
import ./news { news }
import ./story { Story }

test "a trail names the home that was shared, and the pursuit that began it" {
  expect trail(conductors_album(), 8, mina, :habit(:grimace)) == [
    Step { person: mina, page: 8, note: "Copied it from Anton, growing up at the hill farm." },
    Step { person: anton, page: 7, note: "Copied it from nobody in this album." },
    Step { person: anton, page: 0, note: "It began here, with years of conducting." },
  ]
}

test "an ancestor is shown at the nearest age, but never from a later page" {
  // Clara is 43 on page 8, and Ilse was 45 on page 3.
  expect trail(conductors_album(), 8, clara, :bone(:jaw)).map(it => it.page) == [8, 3]
  expect trail(conductors_album(), 0, clara, :bone(:jaw)).map(it => it.page) == [0, 0]
}

test "a feature is shared only by those who have it from the same person" {
  book = conductors_album()
  expect sharers(book, 4, ilse, :habit(:grin)) == [ilse, clara, mina]

  // Mina's jaw is round too, but she was adopted.
  expect sharers(book, 4, ilse, :bone(:jaw)) == [ilse, clara]
}

test "in a whole album, every feature of every face leads through portraits that show it" {
  var tale = Story(u32(each(0..10)))
  while not tale.is_over() { tale.turn_page() }
  features = Bone.all.map(it => Feature.bone(it)) + Expression.all.map(it => Feature.habit(it))

  for number, sheet in tale.album.pages {
    for portrait in sheet.portraits() {
      for followed in features.filter(it => has_feature(portrait, it)) {
        steps = trail(tale.album, number, portrait.person, followed)
        expect steps[0].person == portrait.person and steps[0].page == number
        for step in steps {
          expect step.page <= number and not step.note.contains("nobody knows")
          expect tale.album.pages[step.page].portrait(step.person) is some(shown)
            and has_feature(shown, followed)
        }
      }
    }
  }
}

test "in any album, a habit is only said to begin where it was first worn, by that page's pursuit" (
  seed: u32,
) {
  set_time_limit(5m)
  var tale = Story(seed)
  for _ in 0..seed % 22 { tale.turn_page() }
  pages = tale.album.pages

  for portrait in pages[pages.size - 1].portraits() {
    for worn in portrait.lines.marks() {
      steps = trail(tale.album, pages.size - 1, portrait.person, :habit(worn))
      last = steps[steps.size - 1]
      expect pages.find_where(it => it.portrait(last.person)?.expression == worn) == last.page
      expect pages[last.page].adult(last.person) is some(adult)
        and last.note == "It began here, with years of {adult.pursuit.label}."
      for step in steps[..steps.size - 1] {
        expect step.note.starts_with("Copied it from ")
        expect (step.note == "Copied it from nobody in this album.") == (step.person == last.person)
        expect step.person != last.person or step.page > last.page
      }
    }
  }
}

test "in every childhood with one grinning adult, the home that's named saw most of the grin" {
  set_time_limit(5m)
  born = each(1885, 1887)
  spells = [(Home.house, Pursuit.baking)] + List.filled_by(
    3,
    _ => (each(Home.house, :flat, :farm), each(Pursuit.baking, :clowning, :clocks)),
  )

  var book = Album()
  ada = book.welcome(profile("Ada", 1860), soft, :founder)
  pip = book.welcome(profile("Pip", born), soft, :adopted_by([ada]))
  for (home, pursuit) in spells {
    book.add_page([stay(ada, home, pursuit), stay(pip, home, :ease)])
  }

  // A slow model, which has an entry for each daily hour of each calendar year that counts.
  last =
    book.pages.last_where(it => it.child(pip)?.expression == :grin) else panic("Pip grins at first")
  var seen = List<Home>()
  for year in born..min(born + 15, last.year) {
    (home, pursuit) = spells[(year - 1885) / 5]
    if pursuit.expression == :grin { seen.grow_by(pursuit.hours, home) }
  }

  most = Home.all.map(home => seen.count(it => it == home)).max()
  expect seen.last_where(home => seen.count(it => it == home) == most) is some(named)
    and trail(book, 3, pip, :habit(:grin))[0].note
      == "Copied it from Ada, growing up at {named.phrase}."
}

test "another adult's hours don't count toward the home that's named" {
  var book = conductors_album()
  pip = book.welcome(profile("Pip", 1931), soft, :adopted_by([mina]))

  // Mina's years of baking come to 20 and 25. Clara's clowning would add 8 to the first.
  for home in [Home.flat, :farm] {
    book.add_page([
      stay(clara, :flat, :clowning),
      stay(mina, home, :baking),
      stay(pip, home, :ease),
    ])
  }

  expect trail(book, 10, pip, :habit(:grin))[0].note
    == "Copied it from Mina, growing up at the hill farm."
}

// A page's notes, and where each feature of each face on it leads.
fn told_on(book: Album, number: Size) -> (List<Text>, List<(List<Step>, List<Id>)>) {
  features = Bone.all.map(it => Feature.bone(it)) + Expression.all.map(it => Feature.habit(it))
  var threads = List<(List<Step>, List<Id>)>()
  for portrait in book.pages[number].portraits() {
    for followed in features.filter(it => has_feature(portrait, it)) {
      id = portrait.person
      threads.push((trail(book, number, id, followed), sharers(book, number, id, followed)))
    }
  }

  (news(book, number), threads)
}

test "every page has the same notes and trails at the album's end as when it was new" {
  set_time_limit(5m)
  var tale = Story(u32(each(0..5)))
  var told = List.filled_by(tale.album.pages.size, number => told_on(tale.album, number))
  while not tale.is_over() {
    tale.turn_page()
    told.push(told_on(tale.album, tale.album.pages.size - 1))
  }

  for number, it in told { expect told_on(tale.album, number) == it }
}
