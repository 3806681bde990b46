// Lives out a plan, to make the album's next page. The newcomers join the family, and then everyone
// is photographed where they stayed.
import ../rules/album { Album }
import ../rules/person { Id }
import ../rules/sitting { Stay, are_distinct, is_portrayed }
import ./names/holders { has_no_namesakes, new_page_makes_no_namesakes }
import ./newcomers {
  are_for_different_people, are_hoped_for, hopeful_in, newcomers_have_new_names, with_newcomers,
}
import ./plan { Choice, Plan }

// The album with one more page. It fails if the plan leaves children alone.
pub fn turned(seed: u32, book: Album, next: Plan) -> Album {
  claim if succeeds {
    album.continues(book, result) and result.pages.size == book.pages.size + 1
  }

  // Everyone is photographed in the home, at the pursuit and by the name that were chosen for them.
  claim if succeeds {
    every it in next.choices { is_portrayed(result.pages[book.pages.size], chosen_stay(it)) }
  }

  // Each hope brings the one who was hoped for to that home, and nobody else joins the family.
  spec hopeful = hopeful_in(next.choices)
  spec known = book.family.people.size
  claim if succeeds { result.family.people.size == known + hopeful.size }
  claim if succeeds { are_hoped_for(book, next, hopeful, result.family.people) }
  claim if succeeds {
    every i, it in hopeful {
      is_portrayed(result.pages[book.pages.size], first_stay(known + i, it))
    }
  }

  claim if succeeds {
    added = result.pages[book.pages.size]
    added.adults.size + added.children.size == next.choices.size + hopeful.size
  }

  // Nobody is given a name that someone else has had, or arrives with one.
  claim if succeeds and has_no_namesakes(book, next.choices) { has_no_namesakes(result, []) }

  var later = with_newcomers(seed, book, next)
  later.add_page(stays_for(next.choices, book.family.people.size))

  prove if has_no_namesakes(book, next.choices) { has_no_namesakes(later, []) } by {
    newcomers_have_new_names(book, next, later.family.people)
    new_page_makes_no_namesakes(book, next.choices, later)
  }

  later
}

// Where everyone spends the five years. A newcomer follows whoever planned for them, and the
// newcomers' ids count up from `first_newcomer`.
fn stays_for(choices: [Choice], first_newcomer: Id) -> List<Stay> {
  claim has_a_stay_for_each(choices, first_newcomer, result)

  // These two are for the proof that no name is shared.
  claim has_only_chosen_names(choices, result)
  claim if are_distinct(result) { are_for_different_people(choices) }

  var stays = List<Stay>(), newcomer = first_newcomer
  for done, choice in choices {
    // This is for the first claim, which gives each newcomer's id.
    invariant newcomer == first_newcomer + hopeful_in(choices[..done]).size

    Choice { person, home, pursuit, hope, goes_by } = choice
    stays.push(Stay { person, home, pursuit, goes_by })
    if hope is none { continue }
    their_pursuit = if hope is some(:partner(suitor)) { suitor.pursuit } else { :ease }
    stays.push(Stay { person: newcomer, home, pursuit: their_pursuit })
    newcomer += 1
  }

  stays
}

// Whether these are the stays of those who chose, and of their newcomers, and no more.
spec fn has_a_stay_for_each(choices: [Choice], first_newcomer: Id, stays: [Stay]) -> Bool {
  stays.size == choices.size + hopeful_in(choices).size
    and (every it in choices { stays.has(chosen_stay(it)) })
    and every i, it in hopeful_in(choices) { stays.has(first_stay(first_newcomer + i, it)) }
}

spec fn has_only_chosen_names(choices: [Choice], stays: [Stay]) -> Bool {
  every stay in stays {
    stay.goes_by is none
      or any it in choices { it.person == stay.person and it.goes_by == stay.goes_by }
  }
}

// This and `first_stay` say what `stays_for` has to give, so they share no code with it.
spec fn chosen_stay(choice: Choice) -> Stay {
  Stay {
    person: choice.person,
    home: choice.home,
    pursuit: choice.pursuit,
    goes_by: choice.goes_by,
  }
}

spec fn first_stay(newcomer: Id, choice: Choice) -> Stay {
  pursuit = if choice.hope is some(:partner(suitor)) { suitor.pursuit } else { :ease }
  Stay { person: newcomer, home: choice.home, pursuit }
}
