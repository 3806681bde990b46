// The pages that are already filled when an album is opened, from 1890 to the reunion of 1920.
import random
import ../rules/album { Album }
import ../rules/person { Profile }
import ../rules/sitting { Stay }
import ./casting { baby, stranger }
import ./kin { survivors }
import ./luck { dice_for }
import ./names/holders { has_no_namesakes }
import ./plan { Plan }
import ./suggestions { new_pursuit, settle_down }
import ./turning { turned }

const conductor = 0
const wife = 1
const eldest = 2
const second = 3

pub fn opening_pages(seed: u32) -> Album {
  claim if succeeds { has_no_namesakes(result, []) }

  var book = first_page(seed)
  while book.next_year() <= 1920 { book = turned(seed, book, opening_plan(seed, book)) }
  book
}

fn first_page(seed: u32) -> Album {
  claim if succeeds { has_no_namesakes(result, []) }

  var dice = random.new(seed), book = Album()
  man = stranger(edit dice, :male, 1855, [])
  woman = stranger(edit dice, :female, 1862, [man.profile.name])

  // The conductor lives long enough to raise a grandchild.
  _ = book.welcome(Profile { ..man.profile, lifespan: 85 }, man.bones, :founder)
  _ = book.welcome(woman.profile, woman.bones, :partner_of(conductor))
  (profile, birth) = baby(edit dice, book.person(wife), book.person(conductor), 1887, [
    man.profile.name,
    woman.profile.name,
  ])
  _ = book.add_baby(profile, birth)

  book.add_page([
    Stay { person: conductor, home: :house, pursuit: :conducting },
    Stay { person: wife, home: :house, pursuit: :baking },
    Stay { person: eldest, home: :house, pursuit: :ease },
  ])
  book
}

fn opening_plan(seed: u32, book: Album) -> Plan {
  claim if has_no_namesakes(book, []) { has_no_namesakes(book, result.choices) }

  var next = Plan.unchanged(book)
  for portrait in survivors(book) {
    invariant if has_no_namesakes(book, []) { has_no_namesakes(book, next.choices) }

    var dice = dice_for(seed, book, portrait.person, :suggestion)
    if new_pursuit(edit dice, portrait) is some(pursuit) { next.take_up(portrait.person, pursuit) }
  }

  match book.next_year() {
    1895 | 1900 => next.hope_for(book, wife, :baby)
    1905 => next.take_up(wife, :stars)
    1915 => settle_down(edit next, seed, book, eldest)
    1920 => {
      next.hope_for(book, eldest, :adoption)
      settle_down(edit next, seed, book, second)
    }
    else => {}
  }

  next
}
