// Puts a feature's way back through the album into words and photographs.
import ../rules/album { Album }
import ../rules/bones { Bone }
import ../rules/feature { Feature }
import ../rules/habits { Expression, Pursuit }
import ../rules/page { Page, Portrait }
import ../rules/person { Id }
import ../rules/teachers { Lesson, lessons }

// `page` is the page whose portrait of them to show.
pub data Step { key person: Id, page: Size, note: Text }

pub fn has_feature(portrait: Portrait, followed: Feature) -> Bool {
  if followed is :habit(expression) { portrait.lines.years_of(expression) > 0 } else { true }
}

// The steps from `start`, who has the feature on page `number`, back to the first who had it.
pub fn trail(book: Album, number: Size, start: Id, followed: Feature) -> List<Step> {
  pages = book.pages[..number + 1]
  match followed {
    :bone(bone) => {
      age = book.family.age(start, pages[number].year)
      book.family.bone_trail(start, bone).map(id => Step {
        person: id,
        page: page_nearest(pages, id, age),
        note: inheritance(book, id, bone),
      })
    }
    :habit(expression) => habit_trail(book, number, start, expression)
  }
}

// Everyone on the page whose feature goes back to the same person as that of `start` does.
pub fn sharers(book: Album, number: Size, start: Id, followed: Feature) -> List<Id> {
  source = trail(book, number, start, followed).last()?.person
  book.pages[number].portraits()
    .filter(
      it => has_feature(it, followed)
        and trail(book, number, it.person, followed).last()?.person == source
    )
    .map(it => it.person)
}

// A likeness is easiest to see between two people of the same age.
fn page_nearest(pages: [Page], id: Id, age: Int) -> Size {
  var gaps = List<(Int, Size)>()
  for number, it in pages {
    if it.portrait(id) is some(portrait) { gaps.push(((portrait.age - age).abs(), number)) }
  }

  (gaps.min() else panic("a parent is photographed no later than their child")).1
}

fn inheritance(book: Album, id: Id, bone: Bone) -> Text {
  member = book.person(id)
  (sex, shape) = (member.profile.sex, member.bones.describe(bone))
  match member.origin {
    :born(birth) => {
      giver = birth.giver(bone)
      parent = if giver == birth.mother { "mother" } else { "father" }
      "Has the {shape} of {sex.their} {parent}, {book.name(giver)}."
    }
    :arrived(:adopted_by(_)) =>
      "Was adopted, and has the {shape} of a birth parent who isn’t in this album."
    :arrived(_) => "Brought the {shape} into the family. The album goes no further back."
  }
}

fn habit_trail(book: Album, number: Size, start: Id, expression: Expression) -> List<Step> {
  var steps = List<Step>(), id = start, shown = number
  for lesson in lessons(book.pages[..number + 1], start, expression) {
    steps.push(Step { person: id, page: shown, note: copying(book, lesson) })
    id = lesson.teacher
    shown = lesson.page
  }

  cause = first_cause(book.pages, id, expression)?.label else "nobody knows what"
  steps.push(Step { person: id, page: shown, note: "It began here, with years of {cause}." })
  steps
}

fn copying(book: Album, lesson: Lesson) -> Text {
  child = book.pages[lesson.page].child(lesson.learner) else panic("a lesson is given to a child")
  "Copied it from {book.name(lesson.teacher)}, growing up at {child.home.phrase}."
}

// The pursuit in which someone first wore an expression as an adult.
pub fn first_cause(pages: [Page], id: Id, expression: Expression) -> Pursuit? {
  pages
    .filter_map(it => it.adult(id))
    .first_where(it => it.portrait.expression == expression)?.pursuit
}
