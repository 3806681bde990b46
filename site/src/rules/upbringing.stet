// What a child sees on the faces of the adults at home.
import ./habits { Expression }
import ./page { Adult, Home, Page, Portrait, childhood_years, years_a_page }
import ./person { Id }

const days_a_year = 365

// How many of the five years that ended at `age` were years of childhood.
fn years_as_child(age: Int) -> Int {
  claim result == [1, 2, 3, 4, 5].count(ago => 0 <= age - ago < 15)

  if age <= 0 { return 0 }
  min(age, childhood_years) - (age - years_a_page).clamp(0, childhood_years)
}

// The hours for which a child in `home` saw this adult wear `expression`, over the five years that
// ended at `age`.
pub fn hours_from(adult: Adult, home: Home, age: Int, expression: Expression) -> Int {
  claim result >= 0
  claim (result > 0)
    == (adult.portrait.home == home and adult.portrait.expression == expression and 0 < age < 20)

  if adult.portrait.home != home or adult.portrait.expression != expression { return 0 }
  years_as_child(age) * days_a_year * adult.pursuit.hours
}

pub fn hours_at_home(adults: [Adult], home: Home, age: Int, expression: Expression) -> Int {
  claim result == shown(adults, home, age, expression)

  adults.sum(adult => hours_from(adult, home, age, expression))
}

fn hours_on_page(page: Page, id: Id, expression: Expression) -> Int {
  child = page.child(id) else return 0
  hours_at_home(page.adults, child.home, child.age, expression)
}

// The hours for which someone saw `expression` as a child, over all of these pages.
pub fn hours_seen(pages: [Page], id: Id, expression: Expression) -> Int {
  claim result == seen(pages, id, expression)

  pages.sum(page => hours_on_page(page, id, expression))
}

// The hours for which someone saw one adult at home as a child, over all of these pages.
pub fn hours_with(pages: [Page], id: Id, elder: Id) -> Int {
  pages.sum(page => {
    child = page.child(id) else return 0
    adult = page.adult(elder) else return 0
    hours_from(adult, child.home, child.age, adult.portrait.expression)
  })
}

// Tests the rule below. A saved album is tested by this, so no numbers may make it overflow.
pub fn has_copied(earlier: [Page], adults: [Adult], child: Portrait) -> Bool {
  claim result == copies_most_seen(earlier, adults, child)
  claim never panics

  copied = exposure(earlier, adults, child, child.expression)
  Expression.all.all(other => exposure(earlier, adults, child, other) <= copied)
}

// The hours seen, counting one day for each year, which keeps any album's total within an i128.
fn exposure(earlier: [Page], adults: [Adult], child: Portrait, expression: Expression) -> i128 {
  claim result * 365
    == seen(earlier, child.person, expression) + shown(adults, child.home, child.age, expression)
  claim never panics

  var total = exposure_at_home(adults, child, expression)
  for number, it in earlier {
    invariant 0 <= total <= (number + 1) * (120 << 56)

    if it.child(child.person) is some(was) { total += exposure_at_home(it.adults, was, expression) }
  }

  total
}

fn exposure_at_home(adults: [Adult], child: Portrait, expression: Expression) -> i128 {
  claim result * 365 == shown(adults, child.home, child.age, expression)
  claim 0 <= result <= 120 * adults.size
  claim never panics

  var total: i128 = 0
  for i, adult in adults {
    invariant 0 <= total <= 120 * i

    total += hours_from(adult, child.home, child.age, expression) / days_a_year
  }

  total
}

// The rule, stated apart from the code above. A child wears the expression that they've seen most,
// on the earlier pages and from the adults of their own page together.
pub spec fn copies_most_seen(earlier: [Page], adults: [Adult], child: Portrait) -> Bool {
  every other in Expression.all {
    seen(earlier, child.person, other) + shown(adults, child.home, child.age, other)
      <= seen(earlier, child.person, child.expression)
        + shown(adults, child.home, child.age, child.expression)
  }
}

// A child only drops the expression that they `had` for one that they've seen more of. Between two
// new ones that they've seen equally, they take the first in the table.
pub spec fn settles_ties(
  earlier: [Page],
  adults: [Adult],
  child: Portrait,
  had: Expression?,
) -> Bool {
  had == child.expression or every other: Expression {
    if had == other or Int(other) < Int(child.expression) {
      seen(earlier, child.person, other) + shown(adults, child.home, child.age, other)
        < seen(earlier, child.person, child.expression)
          + shown(adults, child.home, child.age, child.expression)
    }
  }
}

spec fn seen(pages: [Page], id: Id, expression: Expression) -> Int {
  pages.sum(it => if it.child(id) is some(child) {
    shown(it.adults, child.home, child.age, expression)
  } else {
    0
  })
}

spec fn shown(adults: [Adult], home: Home, age: Int, expression: Expression) -> Int {
  years = max(0, min(age, 15) - max(age - 5, 0))
  adults.sum(adult => {
    is_seen = adult.portrait.home == home and adult.portrait.expression == expression
    if is_seen { years * 365 * adult.pursuit.hours } else { 0 }
  })
}

// Whether someone was a child on this page, in the home of an adult who wore the expression.
pub spec fn was_shown(sheet: Page, id: Id, expression: Expression) -> Bool {
  sheet.child(id) is some(child) and is_shown(sheet.adults, child.home, child.age, expression)
}

pub spec fn is_shown(adults: [Adult], home: Home, age: Int, expression: Expression) -> Bool {
  0 < age < 20 and any adult in adults {
    adult.portrait.home == home and adult.portrait.expression == expression
  }
}

// A child who has an adult at home never wears an expression that nobody has shown them.
pub proof fn copies_what_was_shown(earlier: [Page], sheet: Page, child: Portrait) {
  require copies_most_seen(earlier, sheet.adults, child)
  require 0 < child.age < 20 and sheet.has_adult_at(child.home)
  claim is_shown(sheet.adults, child.home, child.age, child.expression)
    or any it in earlier { was_shown(it, child.person, child.expression) }

  if sheet.adults.first_where(it => it.portrait.home == child.home) is some(adult) {
    shown_counts(sheet.adults, child.home, child.age, adult.portrait.expression)
    seen_counts(earlier, child.person, adult.portrait.expression)

    // They've seen at least as much of their own expression, so somebody has shown it to them.
    seen_counts(earlier, child.person, child.expression)
  }
}

proof fn shown_counts(adults: [Adult], home: Home, age: Int, expression: Expression) {
  claim shown(adults, home, age, expression) >= 0
  claim (shown(adults, home, age, expression) > 0) == is_shown(adults, home, age, expression)

  if adults.size > 0 {
    shown_counts(adults[..adults.size - 1], home, age, expression)
  }
}

proof fn seen_counts(pages: [Page], id: Id, expression: Expression) {
  claim seen(pages, id, expression) >= 0
  claim if seen(pages, id, expression) > 0 {
    any it in pages { was_shown(it, id, expression) }
  }

  if pages.last() is some(last) { seen_counts(pages[..pages.size - 1], id, expression) }
}
