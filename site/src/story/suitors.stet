// The partners that someone is offered while the next five years are planned.
import ../rules/album { Album }
import ../rules/page { years_a_page }
import ../rules/person { Id, Sex }
import ./casting { Stranger, stranger }
import ./luck { dice_for }
import ./names/holders { names_taken }
import ./plan { Plan, age_now, oldest_suitor, youngest_suitor }

// Three women and three men of about the same age as `id`.
pub fn suitors(seed: u32, book: Album, next: Plan, id: Id) -> List<Stranger> {
  var dice = dice_for(seed, book, id, :suitors)
  var taken = names_taken(book, next)
  var found = List<Stranger>()
  for sex in Sex.all {
    for _ in 0..3 {
      age = (age_now(book, id) - 4 + dice.below(9)).clamp(youngest_suitor, oldest_suitor)
      var suitor = stranger(edit dice, sex, book.next_year() - years_a_page - age, taken)

      // Which names are free depends on the rest of the plan, but whoever is chosen keeps theirs.
      if next.choice(id)?.hope is some(:partner(chosen)) and chosen.is_same_but_for_name(suitor) {
        suitor = chosen
      }

      taken.push(suitor.profile.name)
      found.push(suitor)
    }
  }

  found
}
