// Whose each name is, so that no two people ever have the same one.
import ../../rules/album { Album, has_had }
import ../../rules/page { Page }
import ../../rules/person { Id, Person }
import ../plan { Choice, Plan }
import ./comparing { is_unlike, sameness_key }

// A chosen suitor has no id yet, so they're known by whoever chose them.
pub type Holder = member(Id) | suitor_of(Id)

// Whether someone has had this name, or is to have it by this plan.
pub spec fn holds(book: Album, choices: [Choice], holder: Holder, name: Text) -> Bool {
  match holder {
    :member(id) => has_had(book, id, name)
      or any it in choices { it.person == id and it.goes_by == name }
    :suitor_of(id) => any it in choices { it.person == id and it.suitors_name() == name }
  }
}

// Whether anyone but `except` holds this name, however it's written.
pub spec fn is_taken(book: Album, choices: [Choice], name: Str, except: Holder?) -> Bool {
  any holder: Holder {
    any theirs: Text {
      except != holder
        and holds(book, choices, holder, theirs)
        and sameness_key(theirs) == sameness_key(name)
    }
  }
}

// Whether no name is, was or is to be two people's.
pub spec fn has_no_namesakes(book: Album, choices: [Choice]) -> Bool {
  every holder: Holder {
    every name: Text {
      not holds(book, choices, holder, name) or not is_taken(book, choices, name, holder)
    }
  }
}

// Whether those who have joined since `book` came with names that are neither each other's, nor any
// that a member has had or is to have.
pub spec fn have_new_names(book: Album, choices: [Choice], people: [Person]) -> Bool {
  every id in book.family.people.size..people.size {
    key = sameness_key(people[id].profile.name)
    (every other in book.family.people.size..id { sameness_key(people[other].profile.name) != key })
      and every other: Id {
        every name: Text {
          if holds(book, choices, :member(other), name) { sameness_key(name) != key }
        }
      }
  }
}

// A new page makes no namesakes, if its names are the planned ones and its newcomers' are new.
pub proof fn new_page_makes_no_namesakes(book: Album, choices: [Choice], later: Album) {
  require album.continues(book, later) and later.pages.size == book.pages.size + 1
  require has_no_namesakes(book, choices) and have_new_names(book, choices, later.family.people)
  require every id: Id {
    every name: Text {
      if later.pages[book.pages.size].calls(id, name) { holds(book, choices, :member(id), name) }
    }
  }

  claim has_no_namesakes(later, [])

  prove every id: Id {
    every name: Text {
      if has_had(later, id, name) {
        holds(book, choices, :member(id), name)
          or (book.family.people.size <= id < later.family.people.size
            and later.family.people[id].profile.name == name)
      }
    }
  }
}

// The names that everyone but `except` has had in the album, or is to have by this plan.
pub fn names_taken(book: Album, next: Plan, except: Holder? = none) -> List<Text> {
  claim every name: Text {
    is_unlike(name, result) != is_taken(book, next.choices, name, except)
  }

  claim every holder: Holder {
    every name: Text {
      if except != holder and holds(book, next.choices, holder, name) { result.has(name) }
    }
  }

  claim if except is none {
    every it in book.family.people { result.has(it.profile.name) }
  } by {
    prove every id, it in book.family.people {
      holds(book, next.choices, :member(id), it.profile.name)
    }
  }

  holdings(book, next.choices).filter(it => except != it.holder).map(it => it.name)
}

data Holding { holder: Holder, name: Text }

fn holdings(book: Album, choices: [Choice]) -> List<Holding> {
  claim every it in result { holds(book, choices, it.holder, it.name) }
  claim every it: Holding {
    if holds(book, choices, it.holder, it.name) { result.has(it) }
  }

  var found = holdings_in(book)
  for done, choice in choices {
    invariant every it: Holding {
      if holds(book, choices[..done], it.holder, it.name) { found.has(it) }
    }

    if choice.goes_by is some(name) { found.push(Holding { holder: :member(choice.person), name }) }
    if choice.suitors_name() is some(name) {
      found.push(Holding { holder: :suitor_of(choice.person), name })
    }
  }

  found
}

fn holdings_in(book: Album) -> List<Holding> {
  claim every it in result { it.holder is :member(id) and has_had(book, id, it.name) }
  claim every id: Id {
    every name: Text {
      if has_had(book, id, name) { result.has(Holding { holder: :member(id), name }) }
    }
  }

  var found =
    book.family.people.map(it => Holding { holder: :member(it.id), name: it.profile.name })
  for done, sheet in book.pages {
    invariant every earlier in book.pages[..done] {
      every id: Id {
        every name: Text {
          if earlier.calls(id, name) { found.has(Holding { holder: :member(id), name }) }
        }
      }
    }

    found.append(holdings_on(sheet))
  }

  found
}

fn holdings_on(sheet: Page) -> List<Holding> {
  claim every it in result { it.holder is :member(id) and sheet.calls(id, it.name) }
  claim every id: Id {
    every name: Text {
      if sheet.calls(id, name) { result.has(Holding { holder: :member(id), name }) }
    }
  }

  sheet.portraits().filter_map(it => Holding { holder: :member(it.person), name: try it.goes_by })
}
