// Follows a feature forward, from its first person to everyone in the tree whom it has reached.
import ../rules/album { Album }
import ../rules/feature { Feature }
import ../rules/person { Id }
import ./trail { giver, has_feature, source }
import ./tree { relatives }

pub data Handing { key to: Id, from: Id }

// There's a handing for everyone but the first person, with the eldest first.
pub data Reach { feature: Feature, first: Id, handings: List<Handing> }

// Where the feature of `start` has gone, as of the album's latest page.
pub fn reach(book: Album, start: Id, followed: Feature) -> Reach {
  require book.pages.size > 0
  spec latest = book.pages.size - 1
  claim result.feature == followed and result.first == source(book, latest, start, followed)

  // Forward and back agree.
  claim every it in result.handings {
    giver(book, latest, it.to, followed) == it.from
      and source(book, latest, it.to, followed) == result.first
      and any member in relatives(book) {
        member.id == it.to and has_feature(member.portrait, followed)
      }
  }

  claim every it in relatives(book) {
    if has_feature(it.portrait, followed)
        and source(book, latest, it.id, followed) == result.first
        and giver(book, latest, it.id, followed) is some(from) {
      result.handings.has(Handing { to: it.id, from })
    }
  }

  number = book.pages.size - 1
  first = source(book, number, start, followed)
  var handings = List<Handing>()
  for it in relatives(book) {
    if not has_feature(it.portrait, followed) or source(book, number, it.id, followed) != first {
      continue
    }

    from = giver(book, number, it.id, followed) else continue
    handings.push(Handing { to: it.id, from })
  }

  Reach { feature: followed, first, handings }
}

pub fn Reach.lights(self, id: Id) -> Bool { id == @first or @handings.any(it => it.to == id) }

pub fn Reach.summary(self, book: Album) -> Text {
  others = if @handings.is_empty() {
    "nobody else"
  } else {
    @handings.size.with_noun("other", "others")
  }

  has = if @feature == :bone(:brows) { "have" } else { "has" }
  "{book.name(@first)}’s {@feature.label()} {has} reached {others}."
}
