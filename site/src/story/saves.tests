import json { Json }
import ../rules/person { Birth }
import ../rules/samples { man, profile, sharp, soft, stay }
import ./amorys { amorys_in, bea, bertha, leopold, mina, rosa }
import ./playing { Whim, played, try_name }
import ./suitors { suitors }

data Save { seed: u32, album: Album, plan: Plan }
Save is Json

// Whether this album opens, from a save in which everyone is to go on as they are.
fn opens(book: Album) -> Bool {
  read_saved(json.encode(Save { seed: 0, album: book, plan: Plan.unchanged(book) })) is not none
}

test "a saved story reads back, unless its plan is for other people" {
  var tale = played(3, [])
  expect read_saved(json.encode(tale)) == tale
  tale.plan = Story(3).plan
  expect read_saved(json.encode(tale)) is none
  expect not opens(Album())
}

test "any story that can be played reads back" (seed: u32, whims: [(u8, Whim); 8]) {
  set_time_limit(5m)
  tale = played(seed, whims)
  expect read_saved(json.encode(tale)) == tale
}

// Whether the first album's save is still read once this text in it has been replaced.
fn is_read_with(text: Str, replacement: Str) -> Bool {
  saved = json.encode(amorys_in(1920))
  expect saved.contains(text) and read_saved(saved) is not none
  read_saved(saved.replace(text, replacement)) is not none
}

test "a save is refused if a child wears what they didn't see most, or lives alone" {
  portrait = "\"person\":{bea}," + `"age":3,"home":"flat","expression":"smirk"`

  // Nobody squints, and she sees less of Mabel's grin than of Felix's smirk.
  expect not is_read_with(portrait, portrait.replace("smirk", "squint"))
  expect not is_read_with(portrait, portrait.replace("smirk", "grin"))

  // Nobody else lives at the farm, and nobody smirks at the cottage.
  expect not is_read_with(portrait, portrait.replace("flat", "farm"))
  expect not is_read_with(portrait, portrait.replace("flat", "cottage"))
}

test "a save is refused if one person is both of a baby's birth parents" {
  // Mabel has every bone from Leopold, so no other rule is broken by making him her mother too.
  rest = ",\"father\":{leopold}," + `"nose":"father","jaw":"father","brows":"father"`
  expect not is_read_with("\"mother\":{bertha}{rest}", "\"mother\":{leopold}{rest}")
}

test "a save is refused if someone would die before 70" {
  expect is_read_with(`"born":1887,"lifespan":86`, `"born":1887,"lifespan":70`)
  expect not is_read_with(`"born":1887,"lifespan":86`, `"born":1887,"lifespan":69`)
}

test "a save is refused if the suitor in its plan is a child, or not yet born" {
  (born, is_read) = each((1856, true), (1902, true), (1855, false), (1903, false), (1930, false))
  var tale = amorys_in(1920)
  var suitor = suitors(tale.seed, tale.album, tale.plan, mina)[0]
  suitor.profile.born = born
  tale.apply(:hope_for(mina, :partner(suitor)), tale.stage())
  expect (read_saved(json.encode(tale)) is not none) == is_read
}

test "a save is refused if its plan would bring a nineteenth person" {
  var tale = amorys_in(1920)
  while not tale.plan.is_full() {
    tale.turn_page()
    for choice in copy tale.plan.choices {
      tale.apply(:hope_for(choice.person, :adoption), tale.stage())
    }
  }

  expect read_saved(json.encode(tale)) == tale
  place = tale.plan.choices.find_where(
    it => it.hope is none and tale.plan.allows(tale.album, it.person, :adoption)
  ) else panic("someone was turned away")
  tale.plan.choices[place].hope = :adoption
  expect read_saved(json.encode(tale)) is none
}

test "a save is refused if a bone would lead to a parent who has no photograph" {
  var book = Album()
  mother = book.welcome(profile("Ada", 1860), sharp, :founder)
  father = book.welcome(man("Ben", 1860), soft, :partner_of(mother))
  child = book.add_baby(profile("Cora", 1887), Birth {
    mother,
    father,
    nose: :father,
    jaw: :mother,
    brows: :mother,
  })

  is_father_there = each(true, false)
  sitters: List<Id> = if is_father_there { [mother, father, child] } else { [mother, child] }
  book.add_page(sitters.map(id => stay(id, :house, :baking)))
  expect opens(book) == is_father_there
}

test "a save is refused if Mina vanishes at 23" {
  var tale = amorys_in(1920)
  tale.plan.choices.retain(it => it.person != mina)
  tale.turn_page()
  expect read_saved(json.encode(tale)) is none
}

test "a save is refused if a page has nobody on it, or someone who would be dead" {
  // Ada's last photograph is the first in which she's 80 or more.
  (age, is_there, is_read) =
    each((84, true, true), (84, false, false), (85, true, false), (Int.max_value(), true, false))
  var book = Album()
  ada = book.welcome(profile("Ada", 1890 - age), sharp, :founder)
  book.add_page([stay(ada, :house, :baking)].filter(_ => is_there))
  expect opens(book) == is_read
}

test "a save with another lifespan is read only if that life fits the photographs" (
  seed: u32,
  place: u8,
  years: u8,
) {
  set_time_limit(5m)
  tale = played(seed, [])
  member = tale.album.person(Int(place) % tale.album.family.people.size)
  lifespan = 70 + Int(years) % 19
  (name, sex, born) = (member.profile.name, member.profile.sex.name, member.profile.born)
  field = "\"{name}\",\"sex\":\"{sex}\",\"born\":{born},\"lifespan\":"
  saved = json.encode(tale).replace("{field}{member.profile.lifespan}", "{field}{lifespan}")

  // The dead reach their lifespan in just one photograph, and the living in none.
  reached =
    tale.album.pages.count(it => it.portrait(member.id) is some(seen) and seen.age >= lifespan)
  is_alive = tale.plan.choice(member.id) is not none
  expect (read_saved(saved) is not none) == (reached == if is_alive { 0 } else { 1 })
}

test "in an old save, two people who share a name can each keep it" {
  saved = json.encode(amorys_in(1920)).replace(`"Rosa"`, `"Mina"`)
  var tale = read_saved(saved) else panic("it opens")
  for name in ["Rose", "Mina"] { expect try_name(edit tale, rosa, name) is none }
  expect json.encode(tale) == saved
}

test "in an old save, two chosen suitors who share a name don't both arrive with it" {
  var tale = amorys_in(1920)
  for _ in 0..3 { tale.turn_page() }
  suitor = suitors(tale.seed, tale.album, tale.plan, mina)[3]
  for edit it in tale.plan.choices {
    if it.person == mina or it.person == bea { it.hope = :partner(suitor) }
  }

  var opened = read_saved(json.encode(tale)) else panic("it opens")
  expect opened.plan.headcount() == tale.plan.headcount()
  opened.turn_page()
  expect opened.album.family.people.count(it => it.profile.name == suitor.profile.name) == 1
}

test "in an old save, a name that has yet to reach a page is judged by today's rules" {
  (planned, kept) = each(
    ("\u{202e}Max", "Max"),
    ("\u{2800}", "Trixie"),
    ("Rosa\u{200b}", "Trixie"),
    ("Ot\u{ad}to", "Trixie"),
    ("Bee\u{200b}", "Bee\u{200b}"),
    ("Bea", "Bea"),
  )

  var tale = amorys_in(1920)
  tale.plan.hope_for(tale.album, mina, :partner(suitors(tale.seed, tale.album, tale.plan, mina)[3]))
  expect try_name(edit tale, bea, "Trixie") is none
  tale.turn_page()
  var wanted = copy tale
  expect try_name(edit wanted, bea, kept) is none
  if edit tale.plan.choice(bea) is some(it) { it.goes_by = planned }
  expect read_saved(json.encode(tale)) == wanted
}

test "in an old save, a chosen suitor keeps their name, and one of two planned names is dropped" {
  var tale = amorys_in(1920)
  tale.plan.hope_for(tale.album, mina, :partner(suitors(tale.seed, tale.album, tale.plan, mina)[3]))
  for (id, name) in [(leopold, "Otto\u{200b}"), (rosa, "O’Neil"), (bea, "O'Neil")] {
    if edit tale.plan.choice(id) is some(it) { it.goes_by = name }
  }

  opened = read_saved(json.encode(tale)) else panic("it opens")
  expect opened.plan.choice(mina)?.suitors_name() == "Otto"
  expect [leopold, rosa, bea].map(id => opened.plan.name(opened.album, id))
    == ["Leopold", "Rosa", "O'Neil"]
}
