// How five years turn into the next page's portraits.
import ./family { Family }
import ./habits { Expression, Lines, Pursuit, strongest }
import ./page { Adult, Home, Page, Portrait, childhood_years, year_of, years_a_page }
import ./person { Id }
import ./upbringing { copies_most_seen, hours_at_home, hours_seen, settles_ties }

// Where someone spends five years, and how. A child's pursuit is ignored.
pub data Stay { key person: Id, home: Home, pursuit: Pursuit, goes_by: Text? = none }

pub fn is_still_child(age: Int) -> Bool { age < childhood_years + years_a_page }

pub fn has_true_age(portrait: Portrait, relatives: Family, year: Int) -> Bool {
  member = relatives.people.get(portrait.person) else return false

  // A saved album is tested by this too, so no numbers may make it overflow.
  portrait.age > 0 and i128(member.profile.born) + portrait.age == year
}

// Whether an adult's lines are those of their portrait `before`, with five more years of the
// expression that they wear now. A newcomer has worn theirs since they were 15.
pub spec fn has_true_lines(before: Portrait?, now: Portrait) -> Bool {
  every expression in Expression.all {
    now.lines.years_of(expression) == match before {
      some(was) =>
        was.lines.years_of(expression) + (if expression == now.expression { 5 } else { 0 })
      none => if expression == now.expression { now.age - 15 } else { 0 }
    }
  }
}

// Whether a child's lines are those of their portrait `before`, with more years of the expression
// that they wear now: those since that portrait, or since birth, up to the age of 15.
pub spec fn has_childs_lines(before: Portrait?, now: Portrait) -> Bool {
  years = min(now.age, 15) - min(before?.age else 0, 15)
  every expression in Expression.all {
    now.lines.years_of(expression)
      == (before?.lines.years_of(expression) else 0)
        + (if expression == now.expression { years } else { 0 })
  }
}

// Whether each child's lines on a page carry on from the `earlier` pages.
pub spec fn adds_to_childrens_lines(earlier: [Page], sheet: Page) -> Bool {
  every child in sheet.children {
    has_childs_lines(last_portrait(earlier, child.person), child)
  }
}

// Whether all of each child's years, up to 15, count toward the expression that they wear. No page
// is made this way now, but saved albums still have them.
pub spec fn has_old_style_lines(sheet: Page) -> Bool {
  every child in sheet.children {
    every expression in Expression.all {
      child.lines.years_of(expression)
        == if expression == child.expression { min(child.age, 15) } else { 0 }
    }
  }
}

// Whether someone has lost no year of any expression, and gained none but of the one that they
// wear.
pub spec fn keeps_every_year(before: Portrait?, now: Portrait) -> Bool {
  every expression in Expression.all {
    had = before?.lines.years_of(expression) else 0
    if expression == now.expression {
      now.lines.years_of(expression) >= had
    } else {
      now.lines.years_of(expression) == had
    }
  }
}

// Whether the page has this person in this home, by this name and, if they're an adult, at this
// pursuit.
pub spec fn is_portrayed(sheet: Page, stay: Stay) -> Bool {
  (any adult in sheet.adults {
    adult.portrait.person == stay.person
      and adult.portrait.home == stay.home
      and adult.portrait.goes_by == stay.goes_by
      and adult.pursuit == stay.pursuit
  })
    or (any child in sheet.children {
      child.person == stay.person and child.home == stay.home and child.goes_by == stay.goes_by
    })
}

pub spec fn are_distinct(stays: [Stay]) -> Bool {
  every later, stay in stays {
    every i in 0..later { stays[i].person != stay.person }
  }
}

pub fn next_page(relatives: Family, earlier: [Page], stays: [Stay]) -> Page {
  require every stay in stays {
    stay.person < relatives.people.size
      and relatives.people[stay.person].profile.born < year_of(earlier.size)
  }

  claim result.year == year_of(earlier.size)
  claim every adult in result.adults { has_true_age(adult.portrait, relatives, result.year) }
  claim every child in result.children { has_true_age(child, relatives, result.year) }
  claim every child in result.children { copies_most_seen(earlier, result.adults, child) }
  claim every child in result.children {
    settles_ties(earlier, result.adults, child, last_portrait(earlier, child.person)?.expression)
  }

  claim every adult in result.adults { adult.portrait.age >= 20 }
  claim every child in result.children { child.age < 20 }
  claim result.adults.size + result.children.size == stays.size

  // Everyone's lines carry on from their own portrait on the page before.
  claim every adult in result.adults {
    has_true_lines(last_portrait(earlier, adult.portrait.person), adult.portrait)
  }

  claim adds_to_childrens_lines(earlier, result)
  claim every adult in result.adults { adult.looks_the_part() }

  // Everyone is portrayed where and how they stayed, and nobody else is.
  claim every stay in stays { is_portrayed(result, stay) }
  claim every adult in result.adults {
    any stay in stays {
      stay.person == adult.portrait.person and stay.goes_by == adult.portrait.goes_by
    }
  }

  claim every child in result.children {
    any stay in stays {
      stay.person == child.person and stay.goes_by == child.goes_by
    }
  }

  claim if are_distinct(stays) { result.shows_nobody_twice() }

  year = year_of(earlier.size)
  adults = stays
    .filter(stay => not is_still_child(relatives.age(stay.person, year)))
    .map(
      stay => portray_adult(
        last_portrait(earlier, stay.person),
        stay,
        relatives.age(stay.person, year),
      )
    )

  // The children go second, since they copy what the adults turn out to wear.
  children = stays
    .filter(stay => is_still_child(relatives.age(stay.person, year)))
    .map(stay => portray_child(earlier, adults, stay, relatives.age(stay.person, year)))

  Page { year, adults, children }
}

// Their portrait on the last of these pages, if they're on it.
pub fn last_portrait(earlier: [Page], id: Id) -> Portrait? {
  claim if earlier.is_empty() {
    result is none
  } else {
    result == earlier[earlier.size - 1].portrait(id)
  }

  (try earlier.last()).portrait(id)
}

// Whether someone is on one of these pages, but not on the last.
pub fn has_left(earlier: [Page], id: Id) -> Bool {
  claim result == ((any it in earlier { it.shows(id) }) and not earlier[earlier.size - 1].shows(id))

  last_portrait(earlier, id) is none and earlier.any(it => it.portrait(id) is not none)
}

// `before` is their portrait of five years ago, which a newcomer doesn't have.
pub fn portray_adult(before: Portrait?, stay: Stay, age: Int) -> Adult {
  claim result.portrait.person == stay.person
    and result.portrait.home == stay.home
    and result.portrait.goes_by == stay.goes_by
    and result.portrait.age == age
    and result.pursuit == stay.pursuit
  claim if stay.pursuit.expression is some(expression) { result.portrait.expression == expression }

  // Lines never fade, and only those of the expression that was worn get deeper.
  claim has_true_lines(before, result.portrait)

  // Someone who takes it easy wears their deepest habit.
  claim if stay.pursuit == :ease and before is some(was) {
    every other: Expression {
      was.lines.years_of(other) <= was.lines.years_of(result.portrait.expression)
    }
  }

  expression = stay.pursuit.expression else deepest_habit(before)
  lines = match before {
    some(was) => was.lines.deepened(expression, years_a_page)
    // A newcomer has lived this way ever since childhood.
    none => Lines().deepened(expression, age - childhood_years)
  }

  Adult {
    portrait: Portrait {
      person: stay.person,
      age,
      home: stay.home,
      expression,
      lines,
      goes_by: stay.goes_by,
    },
    pursuit: stay.pursuit,
  }
}

fn deepest_habit(before: Portrait?) -> Expression {
  was = before else return :grin
  strongest(was.expression, it => was.lines.years_of(it))
}

fn portray_child(earlier: [Page], adults: [Adult], stay: Stay, age: Int) -> Portrait {
  claim result.person == stay.person and result.home == stay.home and result.age == age
  claim result.goes_by == stay.goes_by
  claim copies_most_seen(earlier, adults, result)
  claim settles_ties(earlier, adults, result, last_portrait(earlier, stay.person)?.expression)
  claim has_childs_lines(last_portrait(earlier, stay.person), result)

  before = last_portrait(earlier, stay.person)
  worn = before?.expression else Expression.grin
  expression = strongest(
    worn,
    it => hours_seen(earlier, stay.person, it) + hours_at_home(adults, stay.home, age, it),
  )

  years = min(age, childhood_years) - min(before?.age else 0, childhood_years)
  lines = (before?.lines else Lines()).deepened(expression, years)
  Portrait { person: stay.person, age, home: stay.home, expression, lines, goes_by: stay.goes_by }
}
