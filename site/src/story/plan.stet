// The choices for the next five years, and what they're allowed to be.
import unicode
import ../rules/album { Album }
import ../rules/habits { Pursuit }
import ../rules/page { Home, childhood_years, years_a_page }
import ../rules/person { Id, Profile }
import ./casting { Stranger }
import ./kin { are_partners, survivors }
import ./names/comparing { is_among }
import ./names/holders { Holder, has_no_namesakes, is_taken, names_taken }
import ./names/lists { first_name }
import ./names/unseen { can_be_seen, tidied }

// This is as many as fit in a reunion photograph.
pub const most_living = 18

pub const youngest_suitor = 18
pub const oldest_suitor = 64

const longest_name = 12

// Why a name is refused. A blank one is any that has nothing to see.
pub table Objection | message: Str {
  blank_or_too_long | "A name needs 1 to 12 characters."
  taken             | "That name is taken."
}

pub type Hope = partner(Stranger) | baby | adoption

pub data Choice {
  key person: Id,
  home: Home,
  pursuit: Pursuit,
  hope: Hope? = none,
  goes_by: Text? = none,
}

pub fn Choice.suitors_name(self) -> Text? {
  if @hope is some(:partner(suitor)) { suitor.profile.name } else { none }
}

// There's one choice for each survivor.
pub data Plan { choices: List<Choice> }

// Whether a plan is for just those on the latest page who have yet to reach their lifespan.
pub spec fn is_for_the_living(next: Plan, book: Album) -> Bool {
  latest = book.pages.last() else return next.choices.is_empty()
  (every it in latest.portraits() {
    if it.age < book.person(it.person).profile.lifespan {
      any choice in next.choices { choice.person == it.person }
    }
  })
    and every choice in next.choices {
      any it in latest.portraits() {
        it.person == choice.person and it.age < book.person(it.person).profile.lifespan
      }
    }
}

// The plan in which everyone goes on as they are.
pub fn Plan.unchanged(book: Album) -> Plan {
  claim is_for_the_living(result, book)
  claim if has_no_namesakes(book, []) { has_no_namesakes(book, result.choices) }

  latest = book.pages.last() else return Plan { choices: [] }
  choices = survivors(book).map(it => Choice {
    person: it.person,
    home: it.home,
    pursuit: latest.adult(it.person)?.pursuit else :ease,
    goes_by: it.goes_by,
  })

  prove every it in choices {
    if it.goes_by is some(name) { latest.calls(it.person, name) }
  }

  prove every it in choices { it.hope is none }
  Plan { choices }
}

// Their age on the latest page, which is where the next five years begin.
pub fn age_now(book: Album, id: Id) -> Int { book.family.age(id, book.next_year() - years_a_page) }

pub fn is_child(book: Album, id: Id) -> Bool { age_now(book, id) < childhood_years }

pub fn Plan.choice(self, id: Id) -> edit Choice? { @choices.first_where(it => it.person == id) }

// What someone is to be called on the next page.
pub fn Plan.name(self, book: Album, id: Id) -> Text {
  if @choice(id) is some(it) { book.person(id).name(it.goes_by) } else { book.name(id) }
}

pub fn Plan.living_in(self, home: Home) -> List<Choice> { @choices.filter(it => it.home == home) }

// How many people the next page will have.
pub fn Plan.headcount(self) -> Int { @choices.size + @choices.count(it => it.hope is not none) }

pub fn Plan.is_full(self) -> Bool { @headcount() >= most_living }

pub fn Plan.partner(self, book: Album, id: Id) -> Id? {
  claim if result is some(other) {
    are_partners(book, id, other) and any it in @choices { it.person == other }
  } else {
    every it in @choices { not are_partners(book, id, it.person) }
  }

  @choices.first_where(it => are_partners(book, id, it.person))?.person
}

pub fn Plan.has_children_alone(self, book: Album, home: Home) -> Bool {
  household = @living_in(home)
  not household.is_empty() and household.all(it => is_child(book, it.person))
}

pub fn Plan.can_court(self, book: Album, id: Id) -> Bool {
  18 <= age_now(book, id) < 70 and @partner(book, id) is none
}

// Whether someone's age and partner allow this hope, if there's room for one more.
pub fn Plan.allows(self, book: Album, id: Id, hope: Hope) -> Bool {
  age = age_now(book, id)
  match hope {
    :partner(_) => @can_court(book, id)
    :adoption => 21 <= age <= 50
    :baby => {
      father = @partner(book, id) else return false
      18 <= age <= 42
        and book.person(id).profile.sex == :female
        and book.person(father).profile.sex == :male
    }
  }
}

pub fn Plan.fits(self, book: Album) -> Bool {
  @choices.map(it => it.person) == survivors(book).map(it => it.person)
    and @choices.all(it => if it.hope is some(hope) {
      @allows(book, it.person, hope)
    } else {
      true
    })
}

// Whether two plans are for the same people, and differ in nobody's choice but that of `id`.
pub spec fn changes_only(was: Plan, now: Plan, id: Id) -> Bool {
  now.choices.size == was.choices.size and every i, it in was.choices {
    now.choices[i].person == it.person and (it.person == id or now.choices[i] == it)
  }
}

spec fn has_same_names(was: [Choice], now: [Choice]) -> Bool {
  now.size == was.size and every i, it in was {
    now[i].person == it.person and now[i].goes_by == it.goes_by and now[i].hope == it.hope
  }
}

pub fn Plan.move(edit self, id: Id, home: Home) {
  claim changes_only(old self, self, id)
  claim if (old self).choice(id) is some(was) { @choice(id) == Choice { ..was, home } }
  claim has_same_names(old @choices, @choices)

  if edit @choice(id) is some(choice) { choice.home = home }
}

pub fn Plan.take_up(edit self, id: Id, pursuit: Pursuit) {
  claim changes_only(old self, self, id)
  claim if (old self).choice(id) is some(was) { @choice(id) == Choice { ..was, pursuit } }
  claim has_same_names(old @choices, @choices)

  if edit @choice(id) is some(choice) { choice.pursuit = pursuit }
}

pub fn Plan.objection(self, book: Album, id: Id, typed: Str) -> Objection? {
  spec wanted = tidied(typed)
  spec is_seen_and_short = can_be_seen(wanted) and unicode.grapheme_count(wanted) <= 12
  claim (result == Objection.blank_or_too_long) == not is_seen_and_short
  claim (result == Objection.taken)
    == (is_seen_and_short
      and wanted != book.name(id)
      and is_taken(book, @choices, wanted, Holder.member(id)))

  name = tidied(typed)
  if not can_be_seen(name) or unicode.grapheme_count(name) > longest_name {
    return :blank_or_too_long
  }

  // An old save may have two people of one name, and each can keep it.
  if name == book.name(id) { return none }
  if is_among(name, names_taken(book, self, except: Holder.member(id))) { :taken } else { none }
}

// Does nothing if there's an objection.
pub fn Plan.rename(edit self, book: Album, id: Id, typed: Str) {
  claim changes_only(old self, self, id)
  claim (old self).objection(book, id, typed) is none or identical(self, old self)

  // A name that's accepted is theirs, and nothing else about their choice changes.
  claim if (old self).objection(book, id, typed) is none and (old self).choice(id) is some(was) {
    @name(book, id) == tidied(typed)
      and @choice(id) is some(now)
      and now == Choice { ..was, goes_by: now.goes_by }
  }

  claim if has_no_namesakes(book, old @choices) { has_no_namesakes(book, @choices) }

  // Whatever is typed, nobody is left with a name that can't be seen.
  claim @name(book, id) == (old self).name(book, id) or can_be_seen(@name(book, id))

  if @objection(book, id, typed) is not none { return }
  name = tidied(typed)
  if edit @choice(id) is some(choice) {
    choice.goes_by = if name == book.person(id).profile.name { none } else { name }
  }
}

// Does nothing if the hope isn't allowed, or would add to a family that's full.
pub fn Plan.hope_for(edit self, book: Album, id: Id, hope: Hope) {
  claim changes_only(old self, self, id)
  claim if old @headcount() <= 18 { @headcount() <= 18 }
  claim if has_no_namesakes(book, old @choices) { has_no_namesakes(book, @choices) }

  has_room = not @is_full()
  if not @allows(book, id, hope) { return }
  granted = @with_free_name(book, id, hope)
  if edit @choice(id) is some(choice) and (has_room or choice.hope is not none) {
    choice.hope = granted
  }
}

// Another tab may have given a suitor's name to someone else since they were offered.
fn Plan.with_free_name(self, book: Album, id: Id, hope: Hope) -> Hope {
  claim if result is :partner(it) {
    not is_taken(book, @choices, it.profile.name, Holder.suitor_of(id))
  }

  :partner(suitor) = hope else return hope
  taken = names_taken(book, self, except: Holder.suitor_of(id))
  if not is_among(suitor.profile.name, taken) { return hope }
  name = first_name(suitor.profile.sex, suitor.profile.born, taken)
  :partner(Stranger { ..suitor, profile: Profile { ..suitor.profile, name } })
}

pub fn Plan.give_up_hope(edit self, id: Id) {
  if edit @choice(id) is some(choice) { choice.hope = none }
}
