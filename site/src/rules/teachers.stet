// Follows a learned expression back through the people who taught it.
import ./habits { Expression }
import ./page { Page }
import ./person { Id }
import ./upbringing { hours_from }

// `page` is the number of the last page on which the learner saw the teacher wear the expression.
pub data Lesson { learner: Id, teacher: Id, page: Size }

// Whether the two shared a home on that page, as child and adult, and the adult wore the
// expression.
pub spec fn was_taught(pages: [Page], lesson: Lesson, expression: Expression) -> Bool {
  lesson.page < pages.size and any child in pages[lesson.page].children {
    any adult in pages[lesson.page].adults {
      child.person == lesson.learner
        and adult.portrait.person == lesson.teacher
        and child.home == adult.portrait.home
        and adult.portrait.expression == expression
    }
  }
}

// The lessons that brought an expression to `start`, with the latest first. There are none if it
// isn't the expression of their childhood.
pub fn lessons(pages: [Page], start: Id, expression: Expression) -> List<Lesson> {
  claim every lesson in result { was_taught(pages, lesson, expression) }
  claim if result.size > 0 { result[0].learner == start }
  claim every i in 1..result.size { result[i].learner == result[i - 1].teacher }

  // Nobody passes on an expression before they've learned it.
  claim every i in 1..result.size { result[i].page < result[i - 1].page }
  claim terminates

  var found = List<Lesson>(), learner = start, end: Size = pages.size
  while childhood_expression(pages[..end], learner) == expression {
    invariant found.is_empty() or found[found.size - 1].page == end

    lesson = main_lesson(pages, end, learner, expression) else break
    found.push(lesson)
    learner = lesson.teacher
    end = lesson.page
  }

  found
}

pub fn childhood_expression(pages: [Page], id: Id) -> Expression? {
  pages.filter_map(it => it.child(id)?.expression).last()
}

// The lesson from whoever the learner saw wear the expression most, on the pages before `end`.
fn main_lesson(pages: [Page], end: Size, learner: Id, expression: Expression) -> Lesson? {
  require end <= pages.size
  claim if result is some(lesson) {
    lesson.learner == learner and lesson.page < end and was_taught(pages, lesson, expression)
  }

  var hours_by_teacher = Map<Id, Int>(), most = 0, best: Lesson? = none
  for number in 0..end {
    child = pages[number].child(learner) else continue
    for adult in pages[number].adults {
      hours = hours_from(adult, child.home, child.age, expression)
      if hours == 0 { continue }
      teacher = adult.portrait.person
      total = (hours_by_teacher.get(teacher) else 0) + hours
      hours_by_teacher[teacher] = total
      if total > most {
        most = total
        best = Lesson { learner, teacher, page: number }
      }
    }
  }

  best
}
