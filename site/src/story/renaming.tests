// The rules for names, tried on a story as a reader would meet them.
import json
import unicode
import ../rules/album { Album }
import ../rules/bones { Bone }
import ../rules/feature { Feature }
import ../rules/page { Page, Portrait }
import ../rules/person { Id }
import ./amorys { amorys_in, bea, leopold, mina }
import ./news { news }
import ./plan { Objection }
import ./playing { try_name }
import ./saves { read_saved }
import ./story { Story }
import ./suitors { suitors }
import ./trail { trail }

test "a name has 1 to 12 characters as a reader counts them, once its ends are trimmed" {
  var tale = amorys_in(1920)
  for typed in ["", "   ", "\t\u{a0}\u{3000}", "Wilhelminette", "é".repeat(13)] {
    expect try_name(edit tale, bea, typed) == Objection.blank_or_too_long
  }

  for name in ["B", "Wilhelminett", "e\u{301}".repeat(12), "🇳🇴".repeat(12), "Mary  Ann"] {
    expect try_name(edit tale, bea, " {name}\u{a0} ") is none
    expect tale.plan.name(tale.album, bea) == name and tale.album.name(bea) == "Bea"
  }
}

test "capitals make no difference in any alphabet, and nor does how an accent was typed" {
  (hers, typed, is_taken) = each(
    ("Zoë", "ZOË", true),
    ("Zoë", "Zoe\u{308}", true),
    ("Οδυσσεύς", "ΟΔΥΣΣΕΎΣ", true),
    ("Strauß", "STRAUSS", true),
    ("Zoë", "Zoe", false),
  )

  var tale = amorys_in(1920)
  expect try_name(edit tale, bea, hers) is none
  expect (try_name(edit tale, mina, typed) == Objection.taken) == is_taken
}

// One of the characters that have any of these Unicode properties.
fn char_with(properties: [Str], which: u16) -> Char {
  ranges = properties.flat_map(it => unicode.property_ranges(it) else panic("it's a property"))
  pair = 2 * (Int(which) % (ranges.size / 2))
  code = ranges[pair] + Int(which) / 64 % (ranges[pair + 1] - ranges[pair] + 1)
  Char.of(code) else panic("it's a character")
}

// What can come along with pasted text, and leave it looking the same.
type Stowaway = ignorable(u16) | direction(u16) | control(u8) | blank(u8)

fn Stowaway.text(self) -> Text {
  match self {
    :ignorable(which) => "{char_with(["Default_Ignorable_Code_Point"], which)}"
    :direction(which) => "{char_with(["Bidi_Control"], which)}"
    :control(which) => ["\u{0}", "\u{8}", "\u{1b}", "\u{7f}", "\u{9f}"][which % 5]
    :blank(which) => ["\u{2800}", "\u{fff9}", "\u{fffc}", "\u{1d159}"][which % 4]
  }
}

fn any_space(which: u16) -> Text { "{char_with(["White_Space"], which)}" }

// These parts, with each stowaway before, between or after them.
fn smuggling(take parts: List<Text>, stowaways: [(u8, Stowaway)]) -> Text {
  for (at, it) in stowaways { parts.insert(Int(at) % (parts.size + 1), it.text()) }
  parts.join("")
}

test "no mixture of spaces and unseen characters is a name" (
  spaces: [u16?; 2],
  stowaways: [(u8, Stowaway); 3],
) {
  var tale = amorys_in(1920)
  typed = smuggling(spaces.filter_map(it => any_space(try it)), stowaways)
  expect try_name(edit tale, bea, typed) == Objection.blank_or_too_long
}

test "a name that reads the same is taken, whichever of the two is in disguise" (
  spaces: (u16, u16?),
  apostrophe: u8,
  stowaways: [(u8, Stowaway); 3],
  is_disguised_first: Bool,
) {
  var tale = amorys_in(1920)
  gap = any_space(spaces.0) + (spaces.1.map(it => any_space(it)) else "")
  parts: List<Text> = ["J", gap, "o", ["'", "’", "‘", "ʼ"][apostrophe % 4], "E", "\u{301}"]
  (plain, disguised) = ("J O'É", smuggling(parts, stowaways))
  expect try_name(edit tale, bea, if is_disguised_first { disguised } else { plain }) is none
  expect try_name(edit tale, mina, if is_disguised_first { plain } else { disguised })
    == Objection.taken
  for other in ["JO'É", "J OÉ", "J O'E"] { expect try_name(edit tale, mina, other) is none }
}

test "no suitor or baby has a name that reads the same as someone's" (
  stowaways: [(u8, Stowaway); 2],
) {
  var tale = amorys_in(1920)
  expect try_name(edit tale, leopold, smuggling(["Ot", "to"], stowaways)) is none
  expect try_name(edit tale, bea, smuggling(["Des", "mond"], stowaways)) is none
  expect suitors(tale.seed, tale.album, tale.plan, mina).all(it => it.profile.name != "Otto")
  tale.turn_page()
  expect news(tale.album, 7).has("Mabel and Felix adopted baby Cyril in 1924.")
}

test "a name loses its marks of direction, and the spaces at its ends, and nothing else" (
  marks: [(u8, u16); 4],
) {
  var tale = amorys_in(1920)
  parts: List<Text> = [" ", "ש", "\u{200c}", " ", " ", "❤", "\u{fe0f}", "’", " "]
  typed = smuggling(parts, marks.map(((at, which)) => (at, Stowaway.direction(which))))
  expect try_name(edit tale, bea, typed) is none
  expect tale.plan.name(tale.album, bea) == "ש\u{200c}  ❤\u{fe0f}’"
}

test "a name that reached a page stays that person's, and one that didn't is free again" {
  var tale = amorys_in(1920)
  for name in ["Trixie", "Beatrice"] { expect try_name(edit tale, bea, name) is none }
  expect try_name(edit tale, mina, "Bea") == Objection.taken
  tale.turn_page()
  expect try_name(edit tale, bea, "Bee") is none
  tale.turn_page()

  for name in ["Bea", "Beatrice", "Bee"] {
    expect try_name(edit tale, mina, name) == Objection.taken
    expect try_name(edit tale, bea, name) is none
  }

  expect try_name(edit tale, mina, "Trixie") is none
}

test "a name that's changed and changed back leaves the story as it was" {
  var tale = amorys_in(1920)
  for name in ["Trixie", "bea", "Bea"] { expect try_name(edit tale, bea, name) is none }
  expect tale == amorys_in(1920)
}

// Where the reader gets a name from. Most of these are ones that could clash.
type Source = anyones(u8) | next_newcomers | suitors(u8) | made_up(u8)

fn name_from(tale: Story, id: Id, source: Source) -> Text {
  match source {
    :anyones(which) => tale.plan.name(tale.album, Int(which) % tale.album.family.people.size)
    :next_newcomers => {
      var later = copy tale
      later.turn_page()
      later.album.name(later.album.family.people.size - 1)
    }
    :suitors(which) => suitors(tale.seed, tale.album, tale.plan, id)[which % 6].profile.name
    :made_up(which) => "Pip {which % 8}"
  }
}

// The page as it would be if nobody had been renamed.
fn nameless(take sheet: Page) -> Page {
  for edit it in sheet.adults { it.portrait.goes_by = none }
  for edit it in sheet.children { it.goes_by = none }
  sheet
}

fn handings(book: Album, portrait: Portrait) -> List<List<(Id, Size)>> {
  features =
    Bone.all.map(it => Feature.bone(it)) + portrait.lines.marks().map(it => Feature.habit(it))
  features.map(
    followed => trail(book, book.pages.size - 1, portrait.person, followed)
      .map(it => (it.person, it.page))
  )
}

test "however people are renamed, no name is ever shared, and nothing but names changes" (
  seed: u32,
  tries: [(u8, Source, Bool); 4],
) {
  set_time_limit(5m)
  var tale = Story(seed), plain = Story(seed)

  // A slow model, which keeps whose each name has been.
  var owners = Map.of(tale.album.family.people, it => (it.profile.name.lower_ascii(), it.id))
  while not tale.is_over() {
    var called = Map.of(tale.plan.choices, it => (it.person, tale.album.name(it.person)))
    courting = tale.plan.choices.filter_map(it => match it.hope {
      some(:partner(suitor)) => some(suitor.profile.name.lower_ascii())
      else => none
    })

    for (place, source, is_shouted) in tries {
      id = tale.plan.choices[Int(place) % tale.plan.choices.size].person
      found = name_from(tale, id, source)
      name = if is_shouted { found.upper_ascii() } else { found }
      key = name.lower_ascii()
      is_taken = (owners.get(key) is some(owner) and owner != id)
        or called.any((other, theirs) => other != id and theirs.lower_ascii() == key)
        or courting.has(key)
      expect try_name(edit tale, id, name) == if is_taken { some(Objection.taken) } else { none }
      if not is_taken { called[id] = name }
    }

    before = copy tale.album
    tale.turn_page()
    plain.turn_page()
    (book, number) = (tale.album, before.pages.size)
    expect called.all((id, name) => book.name(id) == name)
    expect news(book, number).filter(it => it.contains(" now goes by ")).sorted()
      == called.keys()
        .filter(id => called[id] != before.name(id))
        .map(id => "{before.name(id)} now goes by {called[id]}.")
        .sorted()
    expect news(book, number - 1) == news(before, number - 1)
    for it in book.pages[number].portraits() {
      expect owners.get_or_insert(book.name(it.person).lower_ascii(), it.person) == it.person
    }
  }

  expect read_saved(json.encode(tale)) == tale
  expect tale.album.pages.map(it => nameless(it)) == plain.album.pages
  for id, it in copy tale.album.family.people {
    var twin = copy plain.album.person(id)
    twin.profile.name = it.profile.name
    expect twin == it
  }

  for it in plain.album.pages[plain.album.pages.size - 1].portraits() {
    expect handings(tale.album, it) == handings(plain.album, it)
  }
}

test "a baby doesn't take the name of someone who has died, or one that they gave up" {
  var tale = amorys_in(1920)
  expect try_name(edit tale, leopold, "Frieda") is none
  tale.turn_page()
  expect try_name(edit tale, leopold, "Tomas") is none
  var plain = amorys_in(1920)
  while not tale.is_over() { tale.turn_page() }
  while not plain.is_over() { plain.turn_page() }
  for name in ["Frieda", "Tomas"] {
    expect plain.album.family.people.any(it => it.profile.name == name)
    expect not tale.album.family.people.any(it => it.profile.name == name)
  }
}
