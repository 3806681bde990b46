// Things to look for at reunions, which give the reader something to steer toward.
import ../rules/album { Album }
import ../rules/feature { Feature }
import ../rules/person { Id }
import ./trail { trail }

pub table Find       | title: Str                | hint: Str {
  spitting_image     | "The spitting image"      | "Someone whose nose, jaw and brows all came from one parent."
  conductors_grimace | "The conductor’s grimace" | "The old conductor’s own grimace, on someone adopted."
  village            | "It takes a village"      | "An expression caught from neither a parent nor a grandparent."
  well_used          | "A well-used face"        | "A face with the lines of four different expressions."
  never_met          | "They never met"          | "An expression whose first wearer died before this one was born."
  heirloom           | "An heirloom"             | "An expression that has been handed down three times."
  family_nose        | "The family nose"         | "A nose that has been on five generations."
}

// The feature whose trail led to a find.
pub data Sighting { key find: Find, person: Id, page: Size, feature: Feature }

// What's found by following this feature back from this page.
pub fn sightings(book: Album, number: Size, start: Id, followed: Feature) -> List<Sighting> {
  // A second picture of the same person isn't a handing down.
  var line = trail(book, number, start, followed).map(it => it.person)
  line.dedup()
  Find.all
    .filter(find => is_sighted(find, book, number, followed, line))
    .map(find => Sighting { find, person: start, page: number, feature: followed })
}

fn is_sighted(find: Find, book: Album, number: Size, followed: Feature, line: [Id]) -> Bool {
  (start, source) = (book.person(line[0]), book.person(line[line.size - 1]))
  is_habit = followed is :habit(_)
  match find {
    :spitting_image => not is_habit
      and start.origin is :born(birth)
      and birth.nose == birth.jaw
      and birth.jaw == birth.brows
    :conductors_grimace =>
      followed == :habit(:grimace) and start.is_adopted() and source.origin == :arrived(:founder)
    :village => is_habit and line.size > 1 and not is_parent_or_grandparent(book, line[1], start.id)
    :well_used =>
      is_habit and book.pages[number].portrait(start.id) is some(it) and it.lines.marks().size >= 4
    :never_met => is_habit
      and book.pages.all(it => it.portrait(start.id) is none or it.portrait(source.id) is none)
    :heirloom => is_habit and line.size >= 4
    :family_nose => followed == :bone(:nose) and line.size >= 5
  }
}

fn is_parent_or_grandparent(book: Album, elder: Id, child: Id) -> Bool {
  book.person(child)
    .parents()
    .any(parent => parent == elder or book.person(parent).parents().has(elder))
}
