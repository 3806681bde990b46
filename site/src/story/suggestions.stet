// What the family would do if left to itself. Each plan starts out as this.
import random { Rng }
import ../rules/album { Album }
import ../rules/habits { Pursuit }
import ../rules/page { Home, Portrait, childhood_years, years_a_page }
import ../rules/person { Id }
import ./casting { any_work, pick }
import ./kin { survivors }
import ./luck { dice_for }
import ./names/holders { has_no_namesakes }
import ./plan { Plan, age_now, is_child, is_for_the_living }
import ./suitors { suitors }

const retirement_age = 65

// The family stops growing by itself at this size, which leaves room for the reader's own ideas.
const comfortable_size = 14

pub fn suggested_plan(seed: u32, book: Album) -> Plan {
  claim is_for_the_living(result, book)
  claim if has_no_namesakes(book, []) { has_no_namesakes(book, result.choices) }

  var next = Plan.unchanged(book)
  for portrait in survivors(book) {
    invariant if has_no_namesakes(book, []) { has_no_namesakes(book, next.choices) }

    var dice = dice_for(seed, book, portrait.person, :suggestion)
    if new_pursuit(edit dice, portrait) is some(pursuit) { next.take_up(portrait.person, pursuit) }
    if next.headcount() >= comfortable_size { continue }

    if next.partner(book, portrait.person) is some(partner) {
      consider_a_child(edit next, edit dice, book, portrait.person, partner)
    } else if 20 <= portrait.age < 35 and dice.chance(eagerness(book, next)) {
      settle_down(edit next, seed, book, portrait.person)
    }
  }

  take_in_children(edit next, book)
  next
}

// The young mostly choose work that suits the face that they grew up with.
pub fn new_pursuit(edit dice: Rng, portrait: Portrait) -> Pursuit? {
  if has_just_reached(portrait.age, retirement_age) { return :ease }
  if not has_just_reached(portrait.age, childhood_years) { return none }
  if dice.chance(0.4) { return any_work(edit dice) }
  pick(edit dice, Pursuit.all.filter(it => it.expression == portrait.expression))
}

fn has_just_reached(age: Int, milestone: Int) -> Bool {
  milestone <= age < milestone + years_a_page
}

// A family with few young people is keener to grow.
fn eagerness(book: Album, next: Plan) -> F64 {
  young =
    next.choices.count(it => age_now(book, it.person) < 20 or it.hope is some(:baby | :adoption))
  if young < 3 { 0.9 } else { 0.25 }
}

fn consider_a_child(edit next: Plan, edit dice: Rng, book: Album, id: Id, partner: Id) {
  if age_now(book, id) > 42 or not dice.chance(eagerness(book, next)) { return }
  if next.allows(book, id, :baby) {
    next.hope_for(book, id, if dice.chance(0.1) { :adoption } else { :baby })
  } else if id < partner and not next.allows(book, partner, :baby) {
    next.hope_for(book, id, :adoption)
  }
}

// The couple set up in whichever home has the most room.
pub fn settle_down(edit next: Plan, seed: u32, book: Album, id: Id) {
  sex = book.person(id).profile.sex
  suitor = suitors(seed, book, next, id).first_where(it => it.profile.sex != sex) else return
  roomiest = Home.all.min_by(home => next.living_in(home).count(it => it.person != id)) else return
  next.hope_for(book, id, :partner(suitor))
  next.move(id, roomiest)
}

// Children whose last adult has died go to live with a parent.
fn take_in_children(edit next: Plan, book: Album) {
  claim if has_no_namesakes(book, old next.choices) { has_no_namesakes(book, next.choices) }

  for child in next.choices.filter(it => is_child(book, it.person)) {
    if not next.has_children_alone(book, child.home) { continue }
    homes = book.person(child.person).parents().filter_map(parent => next.choice(parent)?.home)
    if homes.first() is some(home) { next.move(child.person, home) }
  }
}
