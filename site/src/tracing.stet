// Whether the family tree is open, and what's being followed through it.
import ./drawing/sitter { Sitter, sitter_on }
import ./reading
import ./rules/feature { Feature }
import ./rules/person { Id }
import ./story/pick { Pick }
import ./story/reach { Reach, reach }
import ./story/tree { relative }

pub var is_open = false

// This is all that the tree is drawn from, so it can show nothing from a later page.
pub live book = reading.book.as_of(reading.number)

// "Look closer" has a pick of its own, and neither changes the other.
var picked: Pick? = none

pub live subject: Sitter? = {
  who = try relative(@book, try @picked?.person_in(reading.tale.seed))
  sitter_on(@book, who.page, who.id)
}

pub live following: Reach? = {
  who = try @subject
  reach(@book, who.id, try @picked?.feature_to_follow(who.portrait, reading.number))
}

pub fn choose(id: Id, wanted: Feature?) { @picked = Pick(reading.tale.seed, id, wanted) }

pub fn open() {
  @is_open = true
  Window.focus("tree")
}

pub fn close() {
  @is_open = false
  Window.focus("tree-button")
}
