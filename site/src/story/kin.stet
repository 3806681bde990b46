// Who is alive, and how people are related.
import ../rules/album { Album }
import ../rules/page { Portrait }
import ../rules/person { Id }

pub fn is_last_portrait(book: Album, portrait: Portrait) -> Bool {
  portrait.age >= book.person(portrait.person).profile.lifespan
}

// The people on the latest page who will live to see the next, with the oldest first.
pub fn survivors(book: Album) -> List<Portrait> {
  latest = book.pages.last() else return []
  latest.portraits().filter(it => not is_last_portrait(book, it)).sorted_by(it => -it.age)
}

pub fn are_partners(book: Album, one: Id, other: Id) -> Bool {
  book.person(one).is_partner_of(book.person(other))
}

// These people as they're called on page `number`, such as "Ida, Otto and Bea".
pub fn names_of(book: Album, number: Size, ids: [Id]) -> Text {
  listed(ids.map(id => book.name_on(number, id)))
}

fn listed(called: [Text]) -> Text {
  if called.size <= 1 { return called.join("") }
  "{called[..called.size - 1].join(", ")} and {called[called.size - 1]}"
}

// How someone came to be in the family, such as "adopted son of Ida and Otto".
pub fn relation(book: Album, id: Id, name_of: fn(Id) -> Text) -> Text {
  member = book.person(id)
  child_of = "{member.profile.sex.child} of {listed(member.parents().map(name_of))}"
  match member.origin {
    :born(_) => child_of
    :arrived(:adopted_by(_)) => "adopted {child_of}"
    :arrived(:partner_of(partner)) => "{name_of(partner)}’s partner"
    :arrived(:founder) => "the old conductor"
  }
}
