// What a child sees on the faces of the adults at home.
import ./habits { Expression }
import ./page { Adult, Home, Page, Portrait, childhood_years, years_a_page }
import ./person { Id }

const days_a_year = 365

// How many of the five years that ended at `age` were years of childhood.
fn years_as_child(age: Int) -> Int {
  claim result == [1, 2, 3, 4, 5].count(ago => 0 <= age - ago < 15)

  age.clamp(0, childhood_years) - (age - years_a_page).clamp(0, childhood_years)
}

// The hours for which a child in `home` saw this adult wear `expression`, over the five years that
// ended at `age`.
pub fn hours_from(adult: Adult, home: Home, age: Int, expression: Expression) -> Int {
  claim result >= 0
  claim (result > 0)
    == (adult.portrait.home == home and adult.portrait.expression == expression and 0 < age < 20)

  if adult.portrait.home != home or adult.portrait.expression != expression { return 0 }
  years_as_child(age) * days_a_year * adult.pursuit.hours
}

pub fn hours_at_home(adults: [Adult], home: Home, age: Int, expression: Expression) -> Int {
  claim result == shown(adults, home, age, expression)

  adults.sum(adult => hours_from(adult, home, age, expression))
}

fn hours_on_page(page: Page, id: Id, expression: Expression) -> Int {
  child = page.child(id) else return 0
  hours_at_home(page.adults, child.home, child.age, expression)
}

// The hours for which someone saw `expression` as a child, over all of these pages.
pub fn hours_seen(pages: [Page], id: Id, expression: Expression) -> Int {
  claim result == seen(pages, id, expression)

  pages.sum(page => hours_on_page(page, id, expression))
}

// The rule, stated apart from the code above. A child wears the expression that they've seen most,
// on the earlier pages and from the adults of their own page together.
pub spec fn copies_most_seen(earlier: [Page], adults: [Adult], child: Portrait) -> Bool {
  every other: Expression {
    seen(earlier, child.person, other) + shown(adults, child.home, child.age, other)
      <= seen(earlier, child.person, child.expression)
        + shown(adults, child.home, child.age, child.expression)
  }
}

spec fn seen(pages: [Page], id: Id, expression: Expression) -> Int {
  pages.sum(it => if it.child(id) is some(child) {
    shown(it.adults, child.home, child.age, expression)
  } else {
    0
  })
}

spec fn shown(adults: [Adult], home: Home, age: Int, expression: Expression) -> Int {
  years = max(0, min(age, 15) - max(age - 5, 0))
  adults.sum(adult => {
    is_seen = adult.portrait.home == home and adult.portrait.expression == expression
    if is_seen { years * 365 * adult.pursuit.hours } else { 0 }
  })
}
