// Who joins the family when a plan is lived out, and why none of them has a namesake.
import random { Rng }
import ../rules/album { Album }
import ../rules/page { years_a_page }
import ../rules/person { Id, Person, Sex }
import ./casting { baby, pick, stranger }
import ./luck { dice_for }
import ./names/comparing { sameness_key }
import ./names/holders { has_no_namesakes, have_new_names, holds, is_taken, names_taken }
import ./plan { Choice, Plan }

// The album with one more person in its family for each hope, in the plan's order.
pub fn with_newcomers(seed: u32, book: Album, next: Plan) -> Album {
  spec known = book.family.people.size
  claim album.continues(book, result) and result.pages.size == book.pages.size
  claim result.family.people.size == known + hopeful_in(next.choices).size
  claim are_hoped_for(book, next, hopeful_in(next.choices), result.family.people)
  claim babies_have_free_names(book, next.choices, result.family.people)

  hopeful = next.choices.filter(it => it.hope is not none)
  var later = copy book
  for done, choice in hopeful {
    invariant later.family.people.size == known + done
    invariant babies_have_free_names(book, next.choices, later.family.people)

    var dice = dice_for(seed, book, choice.person, :child)
    _ = fulfill(edit later, edit dice, next, choice, next.partner(book, choice.person))
  }

  later
}

// Adds the person that this choice hoped for to the family.
fn fulfill(edit book: Album, edit dice: Rng, next: Plan, choice: Choice, partner: Id?) -> Id {
  claim album.continues(old book, book) and book.pages.size == old book.pages.size
  claim result == old book.family.people.size and book.family.people.size == result + 1
  claim is_hoped_for(book.family.people[result], choice, partner, 1890 + 5 * book.pages.size)

  // A baby gets a free name, and a suitor keeps the one that they were chosen under.
  claim choice.hope is some(:partner(_))
    or not is_taken(old book, next.choices, book.family.people[result].profile.name, none)
  claim choice.hope is some(:partner(_)) or is_first_of_their_name(book.family.people, result)

  id = choice.person
  hope = choice.hope else panic("only a hope is fulfilled")
  born = book.next_year() - 1 - dice.below(years_a_page - 1)
  match hope {
    :partner(suitor) => book.welcome(suitor.profile, suitor.bones, :partner_of(id))
    :baby => {
      father = partner else panic("a baby is only planned by a couple")
      (profile, birth) =
        baby(edit dice, book.person(id), book.person(father), born, names_taken(book, next))
      book.add_baby(profile, birth)
    }
    :adoption => {
      sex = pick(edit dice, Sex.all)
      child = stranger(edit dice, sex, born, names_taken(book, next))
      var parents: List<Id> = [id]
      if partner is some(other) { parents.push(other) }
      book.welcome(child.profile, child.bones, :adopted_by(parents))
    }
  }
}

pub spec fn hopeful_in(choices: [Choice]) -> [Choice] { choices.filter(it => it.hope is not none) }

// Whether those who have joined since `book` are the ones that these choices hoped for, in order.
pub spec fn are_hoped_for(book: Album, next: Plan, hopeful: [Choice], people: [Person]) -> Bool {
  every i, it in hopeful {
    is_hoped_for(
      people[book.family.people.size + i],
      it,
      next.partner(book, it.person),
      1890 + 5 * book.pages.size,
    )
  }
}

// Whether a newcomer is who this choice hoped for. A baby is born to whoever planned it and to
// their living partner, and an adopted child has no birth parent in the family.
spec fn is_hoped_for(newcomer: Person, choice: Choice, partner: Id?, year: Int) -> Bool {
  is_newborn = year - 5 < newcomer.profile.born < year
  match choice.hope {
    some(:baby) => is_newborn
      and newcomer.origin is :born(birth)
      and birth.mother == choice.person
      and partner == birth.father
    some(:adoption) => is_newborn
      and newcomer.origin is :arrived(:adopted_by(parents))
      and if partner is some(other) {
        parents == [choice.person, other]
      } else {
        parents == [choice.person]
      }
    some(:partner(suitor)) => newcomer.origin == :arrived(:partner_of(choice.person))
      and newcomer.profile == suitor.profile
      and newcomer.bones == suitor.bones
    none => false
  }
}

// Whether each baby who has joined since `book` has a name that wasn't taken then, and that no
// earlier newcomer has.
pub spec fn babies_have_free_names(book: Album, choices: [Choice], people: [Person]) -> Bool {
  every id in book.family.people.size..people.size {
    people[id].origin is :arrived(:partner_of(_))
      or (not is_taken(book, choices, people[id].profile.name, none)
        and is_first_of_their_name(people, id))
  }
}

spec fn is_first_of_their_name(people: [Person], id: Int) -> Bool {
  every other in 0..id {
    sameness_key(people[other].profile.name) != sameness_key(people[id].profile.name)
  }
}

pub spec fn are_for_different_people(choices: [Choice]) -> Bool {
  every later, it in choices {
    every i in 0..later { choices[i].person != it.person }
  }
}

// No newcomer has anyone else's name. A baby's was free, and a suitor's was kept for them under
// whoever chose them, who chose nobody else.
pub proof fn newcomers_have_new_names(book: Album, next: Plan, people: [Person]) {
  spec known = book.family.people.size
  spec hopeful = hopeful_in(next.choices)

  require people.size == known + hopeful.size and are_hoped_for(book, next, hopeful, people)
  require babies_have_free_names(book, next.choices, people)
  require has_no_namesakes(book, next.choices) and are_for_different_people(next.choices)

  claim have_new_names(book, next.choices, people)

  prove every id in known..people.size {
    (choice, name) = (hopeful[id - known], people[id].profile.name)
    if people[id].origin is :arrived(:partner_of(_)) {
      choice.suitors_name() == name and holds(book, next.choices, :suitor_of(choice.person), name)
    }
  }
}
