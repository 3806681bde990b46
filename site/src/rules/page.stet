// One page of the album: who lived where for five years, and how they looked at the end of them.
import ./habits { Expression, Lines, Pursuit }
import ./person { Id }

pub const first_year = 1890
pub const years_a_page = 5
pub const childhood_years = 15

pub table Home | label: Str           | phrase: Str {
  house        | "Linden Street"      | "Linden Street"
  flat         | "The attic flat"     | "the attic flat"
  cottage      | "The harbor cottage" | "the harbor cottage"
  farm         | "The hill farm"      | "the hill farm"
}

pub data Portrait {
  key person: Id,
  age: Int,
  home: Home,
  expression: Expression,
  lines: Lines,
  // Their name on this page, unless it's the one that they came with.
  goes_by: Text? = none,
}

pub data Adult { portrait: Portrait, pursuit: Pursuit }

pub spec fn Adult.looks_the_part(self) -> Bool {
  @pursuit.expression is none or @pursuit.expression == @portrait.expression
}

// `children` are those who spent any part of the five years in childhood.
pub data Page { year: Int, adults: List<Adult>, children: List<Portrait> }

pub fn year_of(page_number: Size) -> Int { first_year + years_a_page * page_number }

pub fn Page.portraits(self) -> List<Portrait> {
  claim every it in result { @shows(it.person) }
  claim every it in result {
    @children.has(it) or any adult in @adults { adult.portrait == it }
  }

  claim every adult in @adults { result.has(adult.portrait) }
  claim every child in @children { result.has(child) }

  @adults.map(adult => adult.portrait) + @children
}

pub fn Page.adult(self, id: Id) -> Adult? {
  claim if result is some(found) {
    found.portrait.person == id and @adults.has(found)
  } else {
    every adult in @adults { adult.portrait.person != id }
  }

  @adults.first_where(adult => adult.portrait.person == id)
}

pub fn Page.child(self, id: Id) -> Portrait? {
  claim if result is some(found) {
    found.person == id and @children.has(found)
  } else {
    every child in @children { child.person != id }
  }

  @children.first_where(child => child.person == id)
}

pub fn Page.portrait(self, id: Id) -> Portrait? {
  claim (result is not none) == @shows(id)
  claim if result is some(found) { found == @adult(id)?.portrait or found == @child(id) }

  if @adult(id) is some(adult) { adult.portrait } else { @child(id) }
}

pub spec fn Page.shows(self, id: Id) -> Bool {
  (any adult in @adults { adult.portrait.person == id })
    or (any child in @children { child.person == id })
}

// Whether someone goes by this name here, in place of the one that they came with.
pub spec fn Page.calls(self, id: Id, name: Text) -> Bool {
  (any adult in @adults {
    adult.portrait.person == id and adult.portrait.goes_by == name
  }) or (any child in @children { child.person == id and child.goes_by == name })
}

pub spec fn Page.shows_nobody_twice(self) -> Bool {
  (every later, adult in @adults {
    every i in 0..later { @adults[i].portrait.person != adult.portrait.person }
  })
    and (every later, child in @children {
      every i in 0..later { @children[i].person != child.person }
    })
    and (every adult in @adults {
      every child in @children { child.person != adult.portrait.person }
    })
}

pub spec fn Page.has_adult_at(self, home: Home) -> Bool {
  any adult in @adults { adult.portrait.home == home }
}
