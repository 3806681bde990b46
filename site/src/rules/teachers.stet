// Follows a learned expression back through the people who taught it.
import ./album { Album }
import ./habits { Expression }
import ./page { Home, Page }
import ./person { Id }
import ./upbringing { copies_what_was_shown, hours_from, is_shown, was_shown }

// `page` is the number of the last page on which the learner saw the teacher wear the expression.
pub data Lesson { learner: Id, teacher: Id, page: Size }

// Whether the two shared a home on that page, as child and adult, and the adult wore the
// expression.
pub spec fn was_taught(pages: [Page], lesson: Lesson, expression: Expression) -> Bool {
  lesson.page < pages.size and any child in pages[lesson.page].children {
    any adult in pages[lesson.page].adults {
      child.person == lesson.learner
        and adult.portrait.person == lesson.teacher
        and child.home == adult.portrait.home
        and adult.portrait.expression == expression
    }
  }
}

// Whether someone is a child on this page, and wears the expression.
fn wears_as_child(sheet: Page, id: Id, expression: Expression) -> Bool {
  sheet.child(id)?.expression == expression
}

// Whether someone wore the expression as a child on a page before `end`, and an adult at home had
// shown it to them by the last such page.
pub spec fn did_copy(pages: [Page], end: Size, id: Id, expression: Expression) -> Bool {
  end <= pages.size
    and last_worn_as_child(pages[..end], id, expression) is some(last)
    and any number in 0..=last { was_shown(pages[number], id, expression) }
}

// In an album, every expression of childhood was copied from somebody, and so has its lessons.
pub proof fn every_child_copies(book: Album, end: Size, id: Id, expression: Expression) {
  require end <= book.pages.size
  claim did_copy(book.pages, end, id, expression)
    == any number in 0..end { wears_as_child(book.pages[number], id, expression) }

  if last_worn_as_child(book.pages[..end], id, expression) is some(number)
      and book.pages[number].child(id) is some(child) {
    copies_what_was_shown(book.pages[..number], book.pages[number], child)
  }
}

// The lessons that brought an expression to `start`, with the latest first. There are none if they
// never wore it as a child.
pub fn lessons(pages: [Page], start: Id, expression: Expression) -> List<Lesson> {
  claim every lesson in result { was_taught(pages, lesson, expression) }
  claim if result.size > 0 { result[0].learner == start }
  claim every i in 1..result.size { result[i].learner == result[i - 1].teacher }

  // Nobody passes on an expression before they've learned it.
  claim every i in 1..result.size { result[i].page < result[i - 1].page }

  // They stop only at someone who didn't copy it, so there are some for anyone who did.
  claim result.is_empty() == not did_copy(pages, pages.size, start, expression)
  claim if result.last() is some(first) {
    not did_copy(pages, first.page, first.teacher, expression)
  }

  // Each learner wore it as a child, and no lesson is from after they had dropped it for good.
  claim every lesson in result {
    any number in lesson.page..pages.size {
      wears_as_child(pages[number], lesson.learner, expression)
    }
  }

  claim every i in 1..result.size {
    last_worn_as_child(pages[..result[i - 1].page], result[i].learner, expression) is not none
  }

  claim terminates

  var found = List<Lesson>(), learner = start, end: Size = pages.size
  while last_worn_as_child(pages[..end], learner, expression) is some(last) {
    invariant found.is_empty() or found[found.size - 1].page == end
    invariant if found.is_empty() {
      end == pages.size and learner == start
    } else {
      did_copy(pages, pages.size, start, expression)
    }

    lesson = main_lesson(pages, last + 1, learner, expression) else break
    found.push(lesson)
    learner = lesson.teacher
    end = lesson.page
  }

  found
}

// The number of the last of these pages on which they wear the expression as a child.
fn last_worn_as_child(pages: [Page], id: Id, expression: Expression) -> Size? {
  claim (result is none) == every it in pages { not wears_as_child(it, id, expression) }
  claim if result is some(last) {
    wears_as_child(pages[last], id, expression)
      and every later in last + 1..pages.size { not wears_as_child(pages[later], id, expression) }
  }

  try pages.find_last_where(it => wears_as_child(it, id, expression))
}

// The lesson from whoever the learner saw wear the expression most, on the pages before `end`.
fn main_lesson(pages: [Page], end: Size, learner: Id, expression: Expression) -> Lesson? {
  require end <= pages.size
  claim if result is some(lesson) {
    lesson.learner == learner and lesson.page < end and was_taught(pages, lesson, expression)
  }

  claim (result is none)
    == every number in 0..end { not was_shown(pages[number], learner, expression) }

  var hours_by_teacher = Map<Id, Int>(), most = 0, best: Lesson? = none
  for number in 0..end {
    invariant if best is none { most == 0 and hours_by_teacher.size == 0 }

    child = pages[number].child(learner) else continue
    spec had_none = best is none
    for done, adult in pages[number].adults {
      invariant (best is none)
        == (had_none
          and not is_shown(pages[number].adults[..done], child.home, child.age, expression))

      hours = hours_from(adult, child.home, child.age, expression)
      if hours == 0 { continue }
      teacher = adult.portrait.person
      total = (hours_by_teacher.get(teacher) else 0) + hours
      hours_by_teacher[teacher] = total
      if total > most {
        most = total
        best = Lesson { learner, teacher, page: number }
      }
    }
  }

  best
}

// The home where the learner saw the teacher wear the expression for the most hours. In a tie, it's
// the one where they saw it last.
pub fn main_home(pages: [Page], lesson: Lesson, expression: Expression) -> Home {
  Home.all.max_by(home => {
    hours = pages[..lesson.page + 1].map(it => hours_taught(it, lesson, expression, home))
    (hours.sum(), hours.find_last_where(it => it > 0) else -1)
  }) else panic("there's always a home")
}

fn hours_taught(sheet: Page, lesson: Lesson, expression: Expression, home: Home) -> Int {
  child = sheet.child(lesson.learner) else return 0
  adult = sheet.adult(lesson.teacher) else return 0
  if child.home == home { hours_from(adult, home, child.age, expression) } else { 0 }
}
