// The notes that are written under a page's photographs. They depend on no later page.
import ../rules/album { Album }
import ../rules/page { Home, Page, Portrait }
import ./kin { is_last_portrait, names_of }

pub fn news(book: Album, number: Size) -> List<Text> {
  now = book.pages[number]
  if number == 0 {
    return ["The first sitting. The photographer asked them all to relax their faces."]
  }

  before = book.pages[number - 1]
  everyone = now.portraits()
  everyone.filter_map(it => new_name(book, before, it))
    + everyone.filter(it => before.portrait(it.person) is none).map(it => arrival(book, number, it))
    + Home.all.filter_map(home => moves(book, number, home))
    + everyone.filter_map(it => new_ways(book, before, now, it))
    + everyone.filter(it => is_last_portrait(book, it)).map(it => farewell(book, it))
}

fn new_name(book: Album, before: Page, portrait: Portrait) -> Text? {
  (was, now) = (name_in(book, try before.portrait(portrait.person)), name_in(book, portrait))
  if was == now { return none }
  "{was} now goes by {now}."
}

fn name_in(book: Album, portrait: Portrait) -> Text {
  book.person(portrait.person).name(portrait.goes_by)
}

fn arrival(book: Album, number: Size, portrait: Portrait) -> Text {
  member = book.person(portrait.person)
  (name, born, parents) =
    (name_in(book, portrait), member.profile.born, names_of(book, number, member.parents()))
  match member.origin {
    :born(_) => "{name} was born to {parents} in {born}."
    :arrived(:adopted_by(_)) => "{parents} adopted baby {name} in {born}."
    :arrived(:partner_of(partner)) => "{book.name_on(number, partner)} settled down with {name}."
    :arrived(:founder) => "{name} began this album."
  }
}

fn moves(book: Album, number: Size, home: Home) -> Text? {
  (before, now) = (book.pages[number - 1], book.pages[number])
  movers = now.portraits()
    .filter(it => it.home == home and before.portrait(it.person) is some(was) and was.home != home)
  if movers.is_empty() { return none }
  "{names_of(book, number, movers.map(it => it.person))} moved to {home.phrase}."
}

fn new_ways(book: Album, before: Page, now: Page, portrait: Portrait) -> Text? {
  was = try before.portrait(portrait.person)
  name = name_in(book, portrait)
  if now.adult(portrait.person) is some(adult) {
    if before.adult(portrait.person)?.pursuit == adult.pursuit { return none }
    return "{name} started {adult.pursuit.label}."
  }

  if was.expression == portrait.expression { return none }
  "{name}’s {was.expression.label} has turned into a {portrait.expression.label}."
}

fn farewell(book: Album, portrait: Portrait) -> Text {
  "This is the last photograph of {name_in(book, portrait)}, who died that winter at {portrait.age}."
}
