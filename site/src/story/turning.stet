// Lives out a plan, to make the album's next page.
import random { Rng }
import ../rules/album { Album }
import ../rules/page { years_a_page }
import ../rules/person { Id, Person, Sex }
import ../rules/sitting { Stay, are_distinct, is_portrayed }
import ./casting { baby, pick, stranger }
import ./luck { dice_for }
import ./naming {
  Holder, has_no_namesakes, holds, is_taken, names_taken, new_page_makes_no_namesakes,
}
import ./plan { Choice, Plan }
import ./spelling { name_key }

pub spec fn chosen_stay(choice: Choice) -> Stay {
  Stay {
    person: choice.person,
    home: choice.home,
    pursuit: choice.pursuit,
    goes_by: choice.goes_by,
  }
}

pub spec fn first_stay(newcomer: Id, choice: Choice) -> Stay {
  pursuit = if choice.hope is some(:partner(suitor)) { suitor.pursuit } else { :ease }
  Stay { person: newcomer, home: choice.home, pursuit }
}

// Whether a newcomer is who this choice hoped for. A baby is born to whoever planned it and to
// their living partner, and an adopted child has no birth parent in the family.
pub spec fn is_hoped_for(newcomer: Person, choice: Choice, partner: Id?, year: Int) -> Bool {
  is_newborn = year - 5 < newcomer.profile.born < year
  match choice.hope {
    some(:baby) => is_newborn
      and newcomer.origin is :born(birth)
      and birth.mother == choice.person
      and partner == birth.father
    some(:adoption) => is_newborn
      and newcomer.origin is :arrived(:adopted_by(parents))
      and if partner is some(other) {
        parents == [choice.person, other]
      } else {
        parents == [choice.person]
      }
    some(:partner(suitor)) => newcomer.origin == :arrived(:partner_of(choice.person))
      and newcomer.profile == suitor.profile
      and newcomer.bones == suitor.bones
    none => false
  }
}

// The album with one more page. It fails if the plan leaves children alone.
pub fn turned(seed: u32, book: Album, next: Plan) -> Album {
  claim if succeeds {
    album.continues(book, result) and result.pages.size == book.pages.size + 1
  }

  // Everyone is photographed in the home, at the pursuit and by the name that were chosen for them.
  claim if succeeds {
    every it in next.choices { is_portrayed(result.pages[book.pages.size], chosen_stay(it)) }
  }

  // Each hope brings the one who was hoped for to that home, and nobody else joins the family.
  spec hopeful = next.choices.filter(it => it.hope is not none)
  spec known = book.family.people.size
  claim if succeeds { result.family.people.size == known + hopeful.size }
  claim if succeeds {
    every i, it in hopeful {
      is_hoped_for(
        result.family.people[known + i],
        it,
        next.partner(book, it.person),
        1890 + 5 * book.pages.size,
      )
    }
  }

  claim if succeeds {
    every i, it in hopeful {
      is_portrayed(result.pages[book.pages.size], first_stay(known + i, it))
    }
  }

  claim if succeeds {
    added = result.pages[book.pages.size]
    added.adults.size + added.children.size == next.choices.size + hopeful.size
  }

  // Nobody is given a name that someone else has had, or arrives with one.
  claim if succeeds and has_no_namesakes(book, next.choices) { has_no_namesakes(result, []) }

  var later = copy book, stays = List<Stay>()
  spec var granted: [Choice] = []
  for done, choice in next.choices {
    invariant every it in next.choices[..done] { stays.has(chosen_stay(it)) }
    invariant granted == next.choices[..done].filter(it => it.hope is not none)
    invariant later.family.people.size == known + granted.size and stays.size == done + granted.size
    invariant every i, it in granted { stays.has(first_stay(known + i, it)) }

    // The newcomers join the family in the order of the hopes that brought them.
    invariant every i, it in granted {
      is_hoped_for(
        later.family.people[known + i],
        it,
        next.partner(book, it.person),
        1890 + 5 * book.pages.size,
      )
    }

    // Each has a name that's no one else's, though it may be their own as a suitor.
    invariant if has_no_namesakes(book, next.choices) {
      every i, it in granted {
        not is_taken(
          book,
          next.choices,
          later.family.people[known + i].profile.name,
          Holder.suitor_of(it.person),
        )
      }
    }

    invariant if has_no_namesakes(book, next.choices) {
      every i, it in granted {
        every other in 0..i {
          granted[other].person == it.person
            or name_key(later.family.people[known + other].profile.name)
              != name_key(later.family.people[known + i].profile.name)
        }
      }
    }

    // Nobody brings two newcomers, or the page would be refused.
    invariant every it in granted { stays.has(chosen_stay(it)) }
    invariant if are_distinct(stays) {
      every i, it in granted {
        every other in 0..i { granted[other].person != it.person }
      }
    }

    invariant every stay in stays {
      if stay.goes_by is some(name) { holds(book, next.choices, :member(stay.person), name) }
    }

    stays.push(Stay {
      person: choice.person,
      home: choice.home,
      pursuit: choice.pursuit,
      goes_by: choice.goes_by,
    })

    hope = choice.hope else continue
    var dice = dice_for(seed, book, choice.person, :child)
    spec earlier = later
    newcomer = fulfill(edit later, edit dice, next, choice, next.partner(book, choice.person))
    pursuit = if hope is :partner(suitor) { suitor.pursuit } else { :ease }
    stays.push(Stay { person: newcomer, home: choice.home, pursuit })

    // A suitor's name was kept for them, and a baby's is chosen after the earlier newcomers'.
    prove every i in 0..granted.size {
      holds(
        earlier,
        next.choices,
        :member(known + i),
        earlier.family.people[known + i].profile.name,
      )
    }

    prove if hope is :partner(_) {
      holds(
        book,
        next.choices,
        :suitor_of(choice.person),
        later.family.people[newcomer].profile.name,
      )
    }

    prove if hope is not :partner(_) {
      every i in 0..granted.size {
        name_key(earlier.family.people[known + i].profile.name)
          != name_key(later.family.people[newcomer].profile.name)
      }
    }

    spec granted = granted + [choice]
  }

  later.add_page(stays)
  prove if has_no_namesakes(book, next.choices) { has_no_namesakes(later, []) } by {
    new_page_makes_no_namesakes(book, next.choices, later)
  }

  later
}

// Adds the person that this choice hoped for to the family.
fn fulfill(edit book: Album, edit dice: Rng, next: Plan, choice: Choice, partner: Id?) -> Id {
  claim album.continues(old book, book) and book.pages.size == old book.pages.size
  claim result == old book.family.people.size and book.family.people.size == result + 1
  claim is_hoped_for(book.family.people[result], choice, partner, 1890 + 5 * book.pages.size)
  claim choice.hope is some(:partner(_))
    or not is_taken(old book, next.choices, book.family.people[result].profile.name, none)

  id = choice.person
  hope = choice.hope else panic("only a hope is fulfilled")
  born = book.next_year() - 1 - dice.below(years_a_page - 1)
  match hope {
    :partner(suitor) => book.welcome(suitor.profile, suitor.bones, :partner_of(id))
    :baby => {
      father = partner else panic("a baby is only planned by a couple")
      (profile, birth) =
        baby(edit dice, book.person(id), book.person(father), born, names_taken(book, next))
      book.add_baby(profile, birth)
    }
    :adoption => {
      sex = pick(edit dice, Sex.all)
      child = stranger(edit dice, sex, born, names_taken(book, next))
      var parents: List<Id> = [id]
      if partner is some(other) { parents.push(other) }
      book.welcome(child.profile, child.bones, :adopted_by(parents))
    }
  }
}
