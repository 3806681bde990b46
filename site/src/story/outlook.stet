// What a plan will do to people's faces, for showing before the page is turned.
import ../rules/album { Album }
import ../rules/habits { Expression }
import ../rules/page { Page, Portrait }
import ../rules/person { Id }
import ../rules/upbringing { hours_seen }
import ./plan { Choice, Plan }
import ./story { Story }
import ./turning { turned }

// The album as it will be, but without any children who are still to be found a home.
pub fn outlook(tale: Story) -> Album {
  claim if tale.can_turn() { result == turned(tale.seed, tale.album, tale.plan) }

  housed = tale.plan.choices.filter(it => not tale.plan.has_children_alone(tale.album, it.home))
  turned(tale.seed, tale.album, Plan { choices: housed }) catch _ { panic("no child is alone now") }
}

// The first portrait of the child that `planner` is to have or adopt, on the last page of `future`.
// Of a child's parents, whoever planned it comes first.
pub fn expected_baby(book: Album, future: Album, planner: Id) -> Portrait? {
  (try future.pages.last()).children.first_where(
    it => it.person >= book.family.people.size
      and future.person(it.person).parents().first() == planner
  )
}

// A baby's forecast is what their first photograph then shows.
pub proof fn forecasts_come_true(tale: Story, later: Album, choice: Choice) {
  require tale.can_turn() and later == turned(tale.seed, tale.album, tale.plan)
  require tale.plan.choices.has(choice) and choice.hope is some(:baby | :adoption)
  claim if outlook(tale) returns future {
    expected_baby(tale.album, future, choice.person) is some(baby)
      and later.pages[tale.album.pages.size].children.has(baby)
      and baby.person >= tale.album.family.people.size
      and later.person(baby.person).parents().first() == choice.person
  }

  hopeful = tale.plan.choices.filter(it => it.hope is not none)
  if hopeful.find(choice) is some(i) {
    id = tale.album.family.people.size + i
    prove later.person(id).parents().first() == choice.person
    prove any it in later.pages[tale.album.pages.size].children { it.person == id }
  }
}

pub data Share { key expression: Expression, percent: Int }

// How a childhood divides among the expressions that were seen in it, with the largest first.
pub fn shares_seen(pages: [Page], id: Id) -> List<Share> {
  claim result.is_empty() == not any it in Expression.all { hours_seen(pages, id, it) > 0 }
  claim result.is_empty() or result.sum(it => it.percent) == 100

  hours = Expression.all
    .map(it => (it, hours_seen(pages, id, it)))
    .filter(it => it.1 > 0)
    .sorted_by(it => -it.1)
  if hours.is_empty() { return [] }
  total = hours.sum(it => it.1)
  prove every it in hours { it.1 > 0 }
  prove total > 0
  var shares = List<Share>()
  for done, (expression, seen) in hours {
    invariant shares.sum(it => it.percent) * total <= hours[..done].sum(it => it.1) * 100

    shares.push(Share { expression, percent: seen * 100 / total })
  }

  // The spare points go to the largest remainders. Between equal ones, the larger share comes
  // first, then the expression that's copied, and then the first in the table.
  copied = pages.filter_map(it => it.child(id)).last()?.expression
  places = List.filled_by(hours.size, i => i).sorted_by(i => {
    (expression, seen) = hours[i]
    (-(seen * 100 % total), -seen, expression != copied, Int(expression))
  })

  spare = 100 - shares.sum(it => it.percent)
  for i in 0..spare {
    invariant shares.sum(it => it.percent) == 100 - spare + i

    shares[places[i]].percent += 1
  }

  shares
}
