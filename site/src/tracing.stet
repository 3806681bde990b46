// Whether the family tree is open, and what's being followed through it.
import ./drawing/sitter { Sitter, sitter_on }
import ./reading
import ./rules/feature { Feature }
import ./rules/person { Id }
import ./story/calendar { is_reunion }
import ./story/reach { Reach, reach }
import ./story/trail { has_feature }
import ./story/tree { relative }

pub var is_open = false

// This is all that the tree is drawn from, so it can show nothing from a later page.
pub live book = reading.book.as_of(reading.number)

// This is kept while the pages turn, and applies to any page of that album that it fits.
data Pick { seed: u32, person: Id, feature: Feature? }
var picked: Pick? = none

pub live subject: Sitter? = {
  if @picked is some(it)
      and it.seed == reading.tale.seed
      and relative(@book, it.person) is some(who) {
    sitter_on(@book, who.page, who.id)
  } else {
    none
  }
}

pub live following = follow(@subject, @picked?.feature)

fn follow(someone: Sitter?, wanted: Feature?) -> Reach? {
  (who, followed) = (try someone, try wanted)
  if not is_reunion(reading.number) or not has_feature(who.portrait, followed) { return none }
  reach(@book, who.id, followed)
}

pub fn choose(id: Id, wanted: Feature?) {
  @picked = Pick { seed: reading.tale.seed, person: id, feature: wanted }
}

pub fn open() {
  @is_open = true
  Window.focus("tree")
}

pub fn close() {
  @is_open = false
  Window.focus("tree-button")
}
