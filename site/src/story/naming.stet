// Whose each name is, so that no two people ever have the same one.
import ../rules/album { Album }
import ../rules/person { Id }
import ./plan { Plan }

// A chosen suitor has no id yet, so they're known by whoever chose them.
pub type Holder = member(Id) | suitor_of(Id)

// The names that everyone but `except` has had in the album, or is to have by this plan.
pub fn names_taken(book: Album, next: Plan, except: Holder? = none) -> List<Text> {
  var taken = List<Text>()
  for it in book.family.people {
    if except != Holder.member(it.id) { taken.push(it.profile.name) }
  }

  for sheet in book.pages {
    for it in sheet.portraits() {
      if it.goes_by is some(name) and except != Holder.member(it.person) { taken.push(name) }
    }
  }

  for it in next.choices {
    if it.goes_by is some(name) and except != Holder.member(it.person) { taken.push(name) }
    if it.hope is some(:partner(suitor)) and except != Holder.suitor_of(it.person) {
      taken.push(suitor.profile.name)
    }
  }

  taken
}
