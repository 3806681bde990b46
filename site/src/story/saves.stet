// Reads a story that the browser has kept. An earlier version of the page may have written it, or
// someone may have edited it by hand.
import json
import ../rules/album { Album }
import ../rules/page { years_a_page }
import ../rules/person { Id, Person }
import ./calendar { page_count }
import ./casting { has_likely_lifespan }
import ./kin { is_last_portrait, survivors }
import ./plan { Choice, Plan, most_living, oldest_suitor, youngest_suitor }
import ./story { Story }

// Gives none for a save that the page couldn't go on from. Otherwise its album is kept as it is,
// but its plan is changed if it has a name that's no longer allowed.
pub fn read_saved(text: Str) -> Story? {
  // Decoding tests the claims of Story, Album and Family, such as those on bones, ages and copying.
  var tale = try json.try_decode<Story>(text)
  if not is_sound_album(tale.album) or not is_sound_plan(tale.plan, tale.album) { return none }

  judge_new_names_again(edit tale.plan, tale.album)
  choose_suitors_again(edit tale.plan, tale.album)
  tale
}

// What the page relies on in an album, beyond the claims of its type.
fn is_sound_album(book: Album) -> Bool {
  // There has to be a page to open, and the strip of years ends at 2025.
  if not (1 <= book.pages.size <= page_count) { return false }

  if not book.family.people.all(it => has_joined_earlier_people(it)) { return false }

  // Someone who died young could leave a child with no parent to go to.
  if not book.family.people.all(it => has_likely_lifespan(it.profile)) { return false }

  // A photograph needs someone in it, and a reunion's has only so much room.
  if not book.pages.all(it => 1 <= it.portraits().size <= most_living) { return false }

  are_lives_whole(book) and are_parents_photographed(book)
}

// The tree hangs each person from their parents or partner, who have to be in the family first.
fn has_joined_earlier_people(member: Person) -> Bool {
  if member.joined() is some(partner) { return partner < member.id }
  member.parents().all(parent => parent < member.id)
}

// Everyone stays in the album until their last photograph, and is in none after it, or the notes
// and the tree would give the wrong year of death.
fn are_lives_whole(book: Album) -> Bool {
  for number, sheet in book.pages {
    for it in sheet.portraits() {
      if it.age >= book.person(it.person).profile.lifespan + years_a_page { return false }
      is_leaving = book.pages.get(number + 1) is some(next) and next.portrait(it.person) is none
      if is_leaving and not is_last_portrait(book, it) { return false }
    }
  }

  true
}

// A bone's trail needs a photograph of each parent, from no later than their child's.
fn are_parents_photographed(book: Album) -> Bool {
  var photographed = Set<Id>()
  for sheet in book.pages {
    ids = sheet.portraits().map(it => it.person)
    for id in ids { photographed.add(id) }
    if ids.any(id => book.person(id).parents().any(it => not photographed.has(it))) { return false }
  }

  true
}

// Whether the planner could have made this plan. The album has to be sound.
fn is_sound_plan(next: Plan, book: Album) -> Bool {
  // The next page has to fit a reunion photograph too.
  if next.headcount() > most_living { return false }

  if next.choices.any(it => has_unlikely_suitor(book, it)) { return false }

  // A turn takes for granted that it's for the living, and that each hope is allowed.
  next.fits(book)
}

// A suitor is about to join the album, so their age and lifespan have to be ones that are offered.
fn has_unlikely_suitor(book: Album, choice: Choice) -> Bool {
  some(:partner(suitor)) = choice.hope else return false
  now = book.next_year() - years_a_page
  not (now - oldest_suitor <= suitor.profile.born <= now - youngest_suitor
    and has_likely_lifespan(suitor.profile))
}

// An old save may plan a name that's now refused. So each name that has yet to reach a page is
// taken back and given again, which tidies it or drops it. The plan has to fit the album.
fn judge_new_names_again(edit next: Plan, book: Album) {
  for i, it in survivors(book) {
    if next.choices[i].goes_by == it.goes_by { continue }
    planned = next.name(book, it.person)
    next.choices[i].goes_by = it.goes_by
    next.rename(book, it.person, planned)
  }
}

// In an old save, two tabs may have chosen suitors of one name, and choosing again gives one of
// them another. This comes second, so that a suitor keeps their name if it's also someone's new
// one.
fn choose_suitors_again(edit next: Plan, book: Album) {
  for it in copy next.choices {
    if it.hope is some(:partner(suitor)) { next.hope_for(book, it.person, :partner(suitor)) }
  }
}
