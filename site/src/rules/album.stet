// The album, with the rules that hold for every page of it.
import json { Json }
import ./bones { Bones }
import ./family { Family }
import ./page { Home, Page, year_of }
import ./person { Arrival, Birth, Id, Person, Profile }
import ./sitting {
  Stay, adds_to_childrens_lines, are_distinct, has_left, has_old_style_lines, has_true_age,
  has_true_lines, is_portrayed, keeps_every_year, last_portrait, next_page,
}
import ./upbringing { has_copied }

pub type Album { pub readonly family: Family, pub readonly pages: List<Page> }
  // The pages are five years apart, and everyone's age agrees with the page's year.
  claim every number, it in @pages { it.year == 1890 + 5 * number }
  claim every it in @pages {
    every adult in it.adults { has_true_age(adult.portrait, @family, it.year) }
  }
  claim every it in @pages {
    every child in it.children { has_true_age(child, @family, it.year) }
  }
  // Nobody is in two places at once.
  // allow(slow-guard): A page has at most 18 people.
  claim every it in @pages { it.shows_nobody_twice() }
  // A child wears the expression that they've seen most.
  // allow(slow-guard): An album has at most 28 pages, of at most 18 people each.
  claim every number, it in @pages {
    every child in it.children { has_copied(@pages[..number], it.adults, child) }
  }
  // Each child is young enough to be copying, and has an adult at home to copy.
  claim every it in @pages {
    every child in it.children { child.age < 20 and it.has_adult_at(child.home) }
  }
  // No child escapes those rules by being counted among the adults.
  claim every it in @pages {
    every adult in it.adults { adult.portrait.age >= 20 }
  }
  // An adult wears the expression of their pursuit, and their lines carry on from the page before.
  claim every number, it in @pages {
    every adult in it.adults {
      adult.looks_the_part()
        and has_true_lines(last_portrait(@pages[..number], adult.portrait.person), adult.portrait)
    }
  }
  // A child's lines carry on too, though an album may begin with pages in the old style.
  // allow(slow-guard): An album has at most 28 pages, of at most 18 people each.
  claim every number, it in @pages {
    adds_to_childrens_lines(@pages[..number], it)
      or every earlier in 0..=number { has_old_style_lines(@pages[earlier]) }
  }
  // Nobody misses a page and comes back, so the page before has their last portrait, if any does.
  claim every number, it in @pages {
    every adult in it.adults { not has_left(@pages[..number], adult.portrait.person) }
  }
  claim every number, it in @pages {
    every child in it.children { not has_left(@pages[..number], child.person) }
  }
  // Earlier photographs never change, and nor do the people in them.
  claim every method { continues(old self, self) }

pub Album is Json

pub spec fn continues(was: Album, now: Album) -> Bool {
  was.pages.size <= now.pages.size
    and now.pages[..was.pages.size] == was.pages
    and was.family.people.size <= now.family.people.size
    and now.family.people[..was.family.people.size] == was.family.people
}

pub type Refusal = not_born(Id) | gone(Id) | in_two_places(Id) | children_alone(Home)

pub fn Album.new() -> Album { Album { family: Family(), pages: [] } }

pub fn Album.person(self, id: Id) -> read Person { @family.people[id] }

// Whether someone came with this name, or has had it in any photograph.
pub spec fn has_had(book: Album, id: Id, name: Text) -> Bool {
  (id < book.family.people.size and book.family.people[id].profile.name == name)
    or any sheet in book.pages { sheet.calls(id, name) }
}

// What someone is called on page `number`, which is their name in their latest portrait by then.
pub fn Album.name_on(self, number: Size, id: Id) -> Text {
  require number < @pages.size
  claim if @pages[number].portrait(id) is some(it) { result == @person(id).name(it.goes_by) }
  claim has_had(self, id, result)

  latest = @pages[..number + 1].find_last_where(it => it.portrait(id) is not none)
    else return @person(id).profile.name
  @person(id).name(@pages[latest].portrait(id)?.goes_by)
}

// However an album grows, everyone is called the same on each page that it already had.
pub proof fn past_has_same_names(was: Album, now: Album, number: Size, id: Id) {
  require continues(was, now) and number < was.pages.size and id < was.family.people.size
  claim was.name_on(number, id) == now.name_on(number, id)
}

// What someone is called on the latest page.
pub fn Album.name(self, id: Id) -> Text { @name_on(@pages.size - 1, id) }

pub fn Album.next_year(self) -> Int { year_of(@pages.size) }

// The album as it was when page `number` was its latest.
pub fn Album.as_of(self, number: Size) -> Album {
  require number < @pages.size
  claim result.pages == @pages[..number + 1] and continues(result, self)

  pages = @pages[..number + 1]
  Album { family: @family.first(joined_by(pages)), pages }
}

// However an album grows, it's the same as of each page that it already had.
pub proof fn past_never_changes(was: Album, now: Album, number: Size) {
  require continues(was, now) and number < was.pages.size
  claim identical(was.as_of(number), now.as_of(number))
}

// How many people had joined the family by the last of these pages.
fn joined_by(pages: [Page]) -> Size {
  var count: Size = 0
  for sheet in pages {
    for it in sheet.portraits() { count = max(count, it.person + 1) }
  }

  count
}

pub fn Album.welcome(edit self, profile: Profile, features: Bones, arrival: Arrival) -> Id {
  @family.welcome(profile, features, arrival)
}

pub fn Album.add_baby(edit self, profile: Profile, birth: Birth) -> Id {
  @family.add_baby(profile, birth)
}

pub fn Album.add_page(edit self, stays: [Stay]) {
  claim if fails { identical(self, old self) } else { @pages.size == old @pages.size + 1 }
  claim identical(@family, old @family)
  claim if succeeds {
    added = @pages[@pages.size - 1]
    added.adults.size + added.children.size == stays.size
      and every stay in stays { is_portrayed(added, stay) }
  }

  claim if succeeds { are_distinct(stays) }

  // Nobody has a name on it that they weren't to have.
  claim if succeeds {
    every id: Id {
      every name: Text {
        if @pages[@pages.size - 1].calls(id, name) {
          any stay in stays { stay.person == id and stay.goes_by == name }
        }
      }
    }
  }

  // A new page is never in the old style. Nobody loses a year on it, or gains one that they don't
  // wear.
  claim if succeeds { adds_to_childrens_lines(old @pages, @pages[@pages.size - 1]) }
  claim if succeeds {
    every it in @pages[@pages.size - 1].portraits() {
      keeps_every_year(last_portrait(old @pages, it.person), it)
    }
  }

  check_stays(@family, @pages, stays)
  sheet = next_page(@family, @pages, stays)
  for child in sheet.children {
    if not sheet.adults.any(it => it.portrait.home == child.home) {
      fail Refusal.children_alone(child.home)
    }
  }

  @pages.push(sheet)
}

fn check_stays(relatives: Family, earlier: [Page], stays: [Stay]) {
  claim if succeeds { are_distinct(stays) }
  claim if succeeds {
    every stay in stays { not has_left(earlier, stay.person) }
  }

  for i, stay in stays {
    member = relatives.people.get(stay.person) else fail Refusal.not_born(stay.person)
    if member.profile.born >= year_of(earlier.size) { fail Refusal.not_born(stay.person) }
    if has_left(earlier, stay.person) { fail Refusal.gone(stay.person) }
    if stays[..i].any(it => it.person == stay.person) { fail Refusal.in_two_places(stay.person) }
  }
}
