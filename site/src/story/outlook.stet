// What a plan will do to people's faces, for showing before the page is turned.
import ../rules/album { Album }
import ../rules/habits { Expression }
import ../rules/page { Page }
import ../rules/person { Id }
import ../rules/upbringing { hours_seen }
import ./plan { Plan }
import ./story { Story }
import ./turning { turned }

// The album as it will be, but without any children who are still to be found a home.
pub fn outlook(tale: Story) -> Album {
  housed = tale.plan.choices.filter(it => not tale.plan.has_children_alone(tale.album, it.home))
  turned(tale.seed, tale.album, Plan { choices: housed }) catch _ { panic("no child is alone now") }
}

pub data Share { key expression: Expression, percent: Int }

// How a childhood divides among the expressions that were seen in it, with the largest first.
pub fn shares_seen(pages: [Page], id: Id) -> List<Share> {
  claim result.is_empty() or result.sum(it => it.percent) == 100

  hours = Expression.all.map(it => (it, hours_seen(pages, id, it))).filter(it => it.1 > 0)
  total = hours.sum(it => it.1)
  hours
    .sorted_by(it => -it.1)
    .map(((expression, seen)) => Share { expression, percent: (seen * 100 + total / 2) / total })
}
