// A slow model of what a child sees, which goes through a childhood one calendar year at a time.
import ../rules/album { Album }
import ../rules/habits { Expression }
import ../rules/person { Id }

pub fn daily_hours_seen(
  book: Album,
  id: Id,
  until: Int,
  expression: Expression,
  only: Id? = none,
) -> Int {
  born = book.person(id).profile.born
  var total = 0
  for year in born..min(born + 15, until) {
    ending = book.pages[max(0, (year - 1885) / 5)]
    for adult in ending.adults {
      if only is some(teacher) and adult.portrait.person != teacher { continue }
      if adult.portrait.home == ending.portrait(id)?.home
          and adult.portrait.expression == expression {
        total += adult.pursuit.hours
      }
    }
  }

  total
}
