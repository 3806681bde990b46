// Who is in the family tree, and what it says of them. For the tree of an earlier page, give these
// the album as of that page.
import ../rules/album { Album }
import ../rules/page { Portrait }
import ../rules/person { Id }
import ../rules/upbringing { hours_with }
import ./kin { is_last_portrait }
import ./names/comparing { sorting_key }

// `page` is the number of the last page that shows them, and `portrait` is from there.
pub data Relative { key id: Id, page: Size, portrait: Portrait }

spec fn is_latest(book: Album, member: Relative) -> Bool {
  member.page < book.pages.size
    and book.pages[member.page].portrait(member.id) == member.portrait
    and every later in member.page + 1..book.pages.size { not book.pages[later].shows(member.id) }
}

// Everyone who has been photographed, living or dead, with the eldest first.
pub fn relatives(book: Album) -> List<Relative> {
  claim every it in result { is_latest(book, it) }
  claim every member in book.family.people {
    if any it in book.pages { it.shows(member.id) } {
      any it in result { it.id == member.id }
    }
  }

  claim every later, it in result {
    every i in 0..later { result[i].id != it.id }
  }

  pictured = book.family.people.filter_map(it => relative(book, it.id))

  // This step makes the proof that nobody is listed twice quicker and steadier.
  prove every later, it in pictured {
    every i in 0..later { pictured[i].id < it.id }
  }

  pictured.sorted_by(it => (book.person(it.id).profile.born, sorting_key(book.name(it.id))))
}

pub fn relative(book: Album, id: Id) -> Relative? {
  page = try book.pages.find_last_where(it => it.portrait(id) is not none)
  Relative { id, page, portrait: try book.pages[page].portrait(id) }
}

pub fn dates(book: Album, portrait: Portrait) -> Text {
  born = book.person(portrait.person).profile.born
  if is_last_portrait(book, portrait) { "{born}–{born + portrait.age}" } else { "born {born}" }
}

// The adults whom someone saw at home in childhood, with the most hours first, and then the eldest.
pub fn raisers(book: Album, id: Id) -> List<Id> {
  claim every elder in result { hours_with(book.pages, id, elder) > 0 }
  claim every it in relatives(book) { hours_with(book.pages, id, it.id) <= 0 or result.has(it.id) }
  claim every i in 1..result.size {
    hours_with(book.pages, id, result[i - 1]) >= hours_with(book.pages, id, result[i])
  }

  relatives(book)
    .map(it => it.id)
    .filter(elder => hours_with(book.pages, id, elder) > 0)
    .sorted_by(elder => -hours_with(book.pages, id, elder))
}
