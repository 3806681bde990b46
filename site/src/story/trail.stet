// Puts a feature's way back through the album into words and photographs.
import ../rules/album { Album }
import ../rules/bones { Bone }
import ../rules/feature { Feature }
import ../rules/habits { Expression, Pursuit }
import ../rules/page { Page, Portrait }
import ../rules/person { Id }
import ../rules/teachers { Lesson, every_child_copies, lessons, main_home, was_taught }

// `page` is the page whose portrait of them to show.
pub data Step { person: Id, page: Size, note: Text }

pub fn has_feature(portrait: Portrait, followed: Feature) -> Bool {
  if followed is :habit(expression) { portrait.lines.years_of(expression) > 0 } else { true }
}

// Whether each step goes to the birth parent who gave the bone, as far back as the album goes.
spec fn follows_births(book: Album, steps: [Step], bone: Bone) -> Bool {
  people = book.family.people
  (every step in steps { step.person < people.size }) and every i, step in steps {
    member = people[step.person]
    member.bones.shares(people[steps[0].person].bones, bone) and match member.origin {
      :born(birth) => i + 1 < steps.size
        and member.has_birth_parent(steps[i + 1].person)
        and steps[i + 1].person == birth.giver(bone)
      :arrived(_) => i + 1 == steps.size
    }
  }
}

// A trail without its last person's second picture, which isn't a handing down.
spec fn one_each(steps: [Step]) -> [Step] {
  is_repeated = steps.size > 1 and steps[steps.size - 1].person == steps[steps.size - 2].person
  if is_repeated { steps[..steps.size - 1] } else { steps }
}

// Whether each step goes to an adult who, on the page that's shown, wore the expression in the home
// where the one before was a child.
spec fn follows_homes(book: Album, steps: [Step], expression: Expression) -> Bool {
  (every i in 2..steps.size { steps[i].page < steps[i - 1].page }) and every i in 1..steps.size {
    lesson = Lesson { learner: steps[i - 1].person, teacher: steps[i].person, page: steps[i].page }
    was_taught(book.pages, lesson, expression)
  }
}

// Whether someone wears the expression in any childhood photograph before page `end`.
spec fn wore_as_child(book: Album, end: Int, id: Id, expression: Expression) -> Bool {
  any number in 0..end { book.pages[number].child(id)?.expression == expression }
}

// Whether the last step is to someone who never wore the expression as a child.
spec fn reaches_first_wearer(book: Album, steps: [Step], expression: Expression) -> Bool {
  last = steps.last() else return false
  end = if steps.size == 1 { last.page + 1 } else { last.page }
  end <= book.pages.size and not wore_as_child(book, end, last.person, expression)
}

// Whether someone wears the expression in any photograph before page `end`.
spec fn wore(book: Album, end: Int, id: Id, expression: Expression) -> Bool {
  any number in 0..end { book.pages[number].portrait(id)?.expression == expression }
}

// Whether the last step shows the first photograph in which its person wears the expression.
spec fn closes_where_it_began(book: Album, steps: [Step], expression: Expression) -> Bool {
  last = steps.last() else return false
  book.pages[last.page].portrait(last.person)?.expression == expression
    and not wore(book, last.page, last.person, expression)
}

// The steps from `start`, who has the feature on page `number`, back to the first who had it.
pub fn trail(book: Album, number: Size, start: Id, followed: Feature) -> List<Step> {
  require number < book.pages.size
  claim result.size > 0 and result[0].person == start

  // Each step has a photograph to show, and none is from a later page.
  claim every step in result { step.page <= number }
  claim if book.pages[number].shows(start) {
    every step in result { book.pages[step.page].shows(step.person) }
  }

  // Inherited features trace only to birth parents, so an adopted child's lead to nobody.
  claim if followed is :bone(bone) { follows_births(book, result, bone) }
  claim if followed is :bone(_) and book.person(start).is_adopted() { result.size == 1 }

  // Learned expressions trace only to people who shared a home.
  claim if followed is :habit(worn) {
    follows_homes(book, one_each(result), worn)
      and reaches_first_wearer(book, one_each(result), worn)
  }

  // One that was worn as a child always leads to somebody, even if it was dropped.
  claim if followed is :habit(worn) and wore_as_child(book, number + 1, start, worn) {
    one_each(result).size > 1
  }

  claim if followed is :habit(worn) {
    one_each(result).get(1)?.person
      == lessons(book.pages[..number + 1], start, worn).first()?.teacher
  }

  claim if followed is :habit(worn) and wore(book, number + 1, start, worn) {
    closes_where_it_began(book, result, worn)
  }

  pages = book.pages[..number + 1]
  match followed {
    :bone(bone) => {
      age = book.family.age(start, pages[number].year)
      book.family.bone_trail(start, bone).map(id => Step {
        person: id,
        page: page_nearest(pages, id, age),
        note: inheritance(book, number, id, bone),
      })
    }
    :habit(expression) => habit_trail(book, number, start, expression)
  }
}

// Everyone on the page whose feature goes back to the same person as that of `start` does.
pub fn sharers(book: Album, number: Size, start: Id, followed: Feature) -> List<Id> {
  require number < book.pages.size
  claim every id in result {
    any it in book.pages[number].portraits() { it.person == id and has_feature(it, followed) }
  }

  claim every id in result {
    source(book, number, id, followed) == source(book, number, start, followed)
  }

  claim every it in book.pages[number].portraits() {
    if has_feature(it, followed)
        and source(book, number, it.person, followed) == source(book, number, start, followed) {
      result.has(it.person)
    }
  }

  // A bone is never lit on someone whose own has another shape.
  claim if followed is :bone(bone) {
    every id in result { book.person(id).bones.shares(book.person(start).bones, bone) }
  }

  // Nor is it lit on two who were both born outside the family, however alike they look.
  claim if followed is :bone(_) and book.person(start).origin is :arrived(_) {
    every id in result { id == start or book.person(id).origin is :born(_) }
  }

  first = source(book, number, start, followed)
  book.pages[number].portraits()
    .filter(it => has_feature(it, followed) and source(book, number, it.person, followed) == first)
    .map(it => it.person)
}

// The person at whom a trail ends.
pub fn source(book: Album, number: Size, id: Id, followed: Feature) -> Id {
  require number < book.pages.size
  claim trail(book, number, id, followed).last()?.person == result
  claim if followed is :bone(bone) {
    book.person(result).bones.shares(book.person(id).bones, bone)
      and (result == id or book.person(id).origin is :born(_))
  }

  steps = trail(book, number, id, followed)
  steps[steps.size - 1].person
}

// Whoever someone had a feature from, which is the first handing down in their trail.
pub fn giver(book: Album, number: Size, id: Id, followed: Feature) -> Id? {
  require number < book.pages.size
  claim result == one_each(trail(book, number, id, followed)).get(1)?.person
  claim result == match followed {
    :bone(bone) => if book.person(id).origin is :born(birth) {
      some(birth.giver(bone))
    } else {
      none
    }
    :habit(worn) => lessons(book.pages[..number + 1], id, worn).first()?.teacher
  }

  // Bones pass only from birth parents, and expressions only within a shared home.
  claim if result is some(from) {
    match followed {
      :bone(_) => book.person(id).has_birth_parent(from)
      :habit(worn) => any page in 0..=number {
        was_taught(book.pages, Lesson { learner: id, teacher: from, page }, worn)
      }
    }
  }

  next = (try trail(book, number, id, followed).get(1)).person
  if next == id { none } else { next }
}

// So the tree, which is drawn from the album as of a page, agrees with that page's trails.
pub proof fn past_has_same_givers(book: Album, number: Size, id: Id, followed: Feature) {
  require number < book.pages.size and id < book.as_of(number).family.people.size
  claim if giver(book.as_of(number), number, id, followed) returns forward {
    if giver(book, number, id, followed) returns back { forward == back }
  }
}

// A likeness is easiest to see between two people of the same age.
fn page_nearest(pages: [Page], id: Id, age: Int) -> Size {
  claim result < pages.size and pages[result].shows(id)

  var gaps = List<(Int, Size)>()
  for number, it in pages {
    if it.portrait(id) is some(portrait) { gaps.push(((portrait.age - age).abs(), number)) }
  }

  (gaps.min() else panic("a parent is photographed no later than their child")).1
}

fn inheritance(book: Album, number: Size, id: Id, bone: Bone) -> Text {
  member = book.person(id)
  (sex, shape) = (member.profile.sex, member.bones.describe(bone))
  match member.origin {
    :born(birth) => {
      from = birth.giver(bone)
      parent = if from == birth.mother { "mother" } else { "father" }
      "Has the {shape} of {sex.their} {parent}, {book.name_on(number, from)}."
    }
    :arrived(:adopted_by(_)) =>
      "Was adopted, and has the {shape} of a birth parent who isn’t in this album."
    :arrived(_) => "Brought the {shape} into the family. The album goes no further back."
  }
}

fn habit_trail(book: Album, number: Size, start: Id, expression: Expression) -> List<Step> {
  require number < book.pages.size
  claim result.size > 0 and result[0].person == start and result[0].page == number
  claim every step in result { step.page <= number }
  claim follows_homes(book, one_each(result), expression)
  claim reaches_first_wearer(book, one_each(result), expression)
  claim one_each(result).get(1)?.person
    == lessons(book.pages[..number + 1], start, expression).first()?.teacher
  claim if wore(book, number + 1, start, expression) {
    closes_where_it_began(book, result, expression)
  }

  pages = book.pages[..number + 1]
  taught = lessons(pages, start, expression)
  var steps = List<Step>(), id = start, shown = number
  for done, lesson in taught {
    invariant steps.size == done
    invariant id == if done == 0 { start } else { taught[done - 1].teacher }
    invariant shown == if done == 0 { number } else { taught[done - 1].page }

    // Each step is a lesson's learner, on the page where they passed the expression on.
    invariant every i, step in steps {
      step.person == taught[i].learner
        and step.page == if i == 0 { number } else { taught[i - 1].page }
    }

    steps.push(Step { person: id, page: shown, note: copying(book, number, lesson, expression) })
    id = lesson.teacher
    shown = lesson.page
  }

  spec end = if taught.is_empty() { number + 1 } else { shown }
  proof every_child_copies(book, end, id, expression)
  prove pages[..end] == book.pages[..end]

  // The lessons stopped at someone who didn't copy it, and every child copies.
  prove not wore_as_child(book, end, id, expression)

  if pages[..shown].find_where(it => it.portrait(id)?.expression == expression) is some(first) {
    steps.push(Step { person: id, page: shown, note: "Copied it from nobody in this album." })
    shown = first
  }

  cause = first_cause(pages, id, expression)?.label else "nobody knows what"
  steps.push(Step { person: id, page: shown, note: "It began here, with years of {cause}." })
  steps
}

fn copying(book: Album, number: Size, lesson: Lesson, expression: Expression) -> Text {
  home = main_home(book.pages, lesson, expression)
  "Copied it from {book.name_on(number, lesson.teacher)}, growing up at {home.phrase}."
}

// The pursuit in which someone first wore an expression as an adult.
pub fn first_cause(pages: [Page], id: Id, expression: Expression) -> Pursuit? {
  pages
    .filter_map(it => it.adult(id))
    .first_where(it => it.portrait.expression == expression)?.pursuit
}
