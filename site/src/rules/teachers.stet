// Follows a learned expression back through the people who taught it.
import ./album { Album }
import ./habits { Expression }
import ./page { Page }
import ./person { Id }
import ./upbringing { copies_what_was_shown, hours_from, is_shown, was_shown }

// `page` is the number of the last page on which the learner saw the teacher wear the expression.
pub data Lesson { learner: Id, teacher: Id, page: Size }

// Whether the two shared a home on that page, as child and adult, and the adult wore the
// expression.
pub spec fn was_taught(pages: [Page], lesson: Lesson, expression: Expression) -> Bool {
  lesson.page < pages.size and any child in pages[lesson.page].children {
    any adult in pages[lesson.page].adults {
      child.person == lesson.learner
        and adult.portrait.person == lesson.teacher
        and child.home == adult.portrait.home
        and adult.portrait.expression == expression
    }
  }
}

// Whether someone's last expression as a child, on the pages before `end`, is this one, and an
// adult at home had shown it to them.
pub spec fn did_copy(pages: [Page], end: Size, id: Id, expression: Expression) -> Bool {
  end <= pages.size
    and childhood_expression(pages[..end], id) == expression
    and any number in 0..end { was_shown(pages[number], id, expression) }
}

// In an album, every expression of childhood was copied from somebody, and so has its lessons.
pub proof fn every_child_copies(book: Album, end: Size, id: Id, expression: Expression) {
  require end <= book.pages.size
  claim did_copy(book.pages, end, id, expression)
    == (childhood_expression(book.pages[..end], id) == expression)

  if book.pages[..end].find_last_where(it => it.child(id) is not none) is some(number)
      and book.pages[number].child(id) is some(child) {
    copies_what_was_shown(book.pages[..number], book.pages[number], child)
  }
}

// The lessons that brought an expression to `start`, with the latest first. There are none if it
// isn't the expression of their childhood.
pub fn lessons(pages: [Page], start: Id, expression: Expression) -> List<Lesson> {
  claim every lesson in result { was_taught(pages, lesson, expression) }
  claim if result.size > 0 { result[0].learner == start }
  claim every i in 1..result.size { result[i].learner == result[i - 1].teacher }

  // Nobody passes on an expression before they've learned it.
  claim every i in 1..result.size { result[i].page < result[i - 1].page }

  // They stop only at someone who didn't copy it, so there are some for anyone who did.
  claim result.is_empty() == not did_copy(pages, pages.size, start, expression)
  claim if result.last() is some(first) {
    not did_copy(pages, first.page, first.teacher, expression)
  }

  claim every i in 1..result.size {
    childhood_expression(pages[..result[i - 1].page], result[i].learner) == expression
  }

  claim terminates

  var found = List<Lesson>(), learner = start, end: Size = pages.size
  while childhood_expression(pages[..end], learner) == expression {
    invariant found.is_empty() or found[found.size - 1].page == end
    invariant if found.is_empty() {
      end == pages.size and learner == start
    } else {
      did_copy(pages, pages.size, start, expression)
    }

    lesson = main_lesson(pages, end, learner, expression) else break
    found.push(lesson)
    learner = lesson.teacher
    end = lesson.page
  }

  found
}

// The expression in their last portrait as a child.
pub fn childhood_expression(pages: [Page], id: Id) -> Expression? {
  claim (result is none) == every it in pages { it.child(id) is none }
  claim every number, it in pages {
    if it.child(id) is some(child)
        and every later in number + 1..pages.size { pages[later].child(id) is none } {
      result == child.expression
    }
  }

  number = try pages.find_last_where(it => it.child(id) is not none)
  pages[number].child(id)?.expression
}

// The lesson from whoever the learner saw wear the expression most, on the pages before `end`.
fn main_lesson(pages: [Page], end: Size, learner: Id, expression: Expression) -> Lesson? {
  require end <= pages.size
  claim if result is some(lesson) {
    lesson.learner == learner and lesson.page < end and was_taught(pages, lesson, expression)
  }

  claim (result is none)
    == every number in 0..end { not was_shown(pages[number], learner, expression) }

  var hours_by_teacher = Map<Id, Int>(), most = 0, best: Lesson? = none
  for number in 0..end {
    invariant if best is none { most == 0 and hours_by_teacher.size == 0 }

    child = pages[number].child(learner) else continue
    spec had_none = best is none
    for done, adult in pages[number].adults {
      invariant (best is none)
        == (had_none
          and not is_shown(pages[number].adults[..done], child.home, child.age, expression))

      hours = hours_from(adult, child.home, child.age, expression)
      if hours == 0 { continue }
      teacher = adult.portrait.person
      total = (hours_by_teacher.get(teacher) else 0) + hours
      hours_by_teacher[teacher] = total
      if total > most {
        most = total
        best = Lesson { learner, teacher, page: number }
      }
    }
  }

  best
}
