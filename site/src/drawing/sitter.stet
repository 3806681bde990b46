import ../rules/album { Album }
import ../rules/habits { Pursuit }
import ../rules/page { Portrait }
import ../rules/person { Hair, Id, Person }
import ./color { Color, rgb }
import ./marks { progress }

// All that a drawing of someone depends on. None of it changes once its page is in the album.
pub data Sitter { key id: Id, person: Person, portrait: Portrait, pursuit: Pursuit? }

// Everyone on a page, with the oldest first.
pub fn sitters_on(book: Album, number: Int) -> List<Sitter> {
  require 0 <= number < book.pages.size
  claim result.size == book.pages[number].adults.size + book.pages[number].children.size

  // Each is drawn from their own bones and their own portrait on that page.
  claim every it in result {
    it.portrait.person == it.id
      and book.family.people.get(it.id) == it.person
      and book.pages[number].portraits().has(it.portrait)
  }

  claim every it in result {
    it.person.profile.born + it.portrait.age == 1890 + 5 * number
  }

  sheet = book.pages[number]
  sheet.portraits().sorted_by(it => -it.age).map(portrait => Sitter {
    id: portrait.person,
    person: book.person(portrait.person),
    portrait,
    pursuit: sheet.adult(portrait.person)?.pursuit,
  })
}

pub fn sitter_on(book: Album, number: Int, id: Id) -> Sitter? {
  sitters_on(book, number).first_where(it => it.id == id)
}

pub fn Sitter.name(self) -> Text { @person.name(@portrait.goes_by) }

pub fn Sitter.year(self) -> Int { @person.profile.born + @portrait.age }

pub fn Sitter.is_female(self) -> Bool { @person.profile.sex == :female }

// From 0 for a newborn to 1 for an adult.
pub fn Sitter.growth(self) -> F64 { progress(@portrait.age, 0, 19) }

// Picks one of the choices by their taste. Different `salt`s make unrelated picks.
pub fn Sitter.favorite<T: Copy>(self, choices: [T], salt: Int = 0) -> T {
  choices[((Int(@person.profile.taste) + 1) * (2 * salt + 1)).floor_mod(257) % choices.size]
}

pub fn Sitter.skin(self) -> Color {
  tone = @person.profile.skin
  rgb(0xfbdcc4)
    .mixed(rgb(0xe0a878), progress(tone, 0, 55))
    .mixed(rgb(0x9a6240), progress(tone, 55, 100))
}

pub fn Sitter.shadow(self) -> Color { @skin().mixed(rgb(0x6b2a1a), 0.24) }

pub fn Sitter.hair_color(self) -> Color {
  first_gray = @favorite([38, 44, 50], salt: 3)
  rgb(natural_hair(@person.profile.hair))
    .mixed(rgb(0xeeeae2), progress(@portrait.age, first_gray, first_gray + 32))
}

table natural_hair(hair: Hair) -> u32 {
  :black  => 0x2e2524
  :brown  => 0x5d3c26
  :auburn => 0x9a4622
  :fair   => 0xc29748
}
