// Plays whole albums as a whimsical reader might, for the tests that need any album.
import ../rules/habits { Pursuit }
import ../rules/page { Home }
import ../rules/person { Id }
import ./plan { Objection }
import ./story { Story }
import ./suitors { suitors }

pub type Whim = move(Home) | take_up(Pursuit) | court(u8) | baby | adopt | give_up

pub fn indulge(edit tale: Story, place: u8, whim: Whim) {
  id = tale.plan.choices[Int(place) % tale.plan.choices.size].person
  match whim {
    :move(home) => tale.plan.move(id, home)
    :take_up(pursuit) => tale.plan.take_up(id, pursuit)
    :court(which) => {
      suitor = suitors(tale.seed, tale.album, tale.plan, id)[which % 6]
      tale.plan.hope_for(tale.album, id, :partner(suitor))
    }
    :baby => tale.plan.hope_for(tale.album, id, :baby)
    :adopt => tale.plan.hope_for(tale.album, id, :adoption)
    :give_up => tale.plan.give_up_hope(id)
  }
}

// Plays to the end, with the same whims on every page unless they'd leave children alone.
pub fn played(seed: u32, whims: [(u8, Whim)]) -> Story {
  var tale = Story(seed)
  while not tale.is_over() {
    expect tale.can_turn()
    var meddled = copy tale
    for (place, whim) in whims { indulge(edit meddled, place, whim) }
    if meddled.can_turn() { tale = meddled }
    tale.turn_page()
  }

  tale
}

// Renames someone. Returns the objection, if there was one, and checks that nothing changed then.
pub fn try_name(edit tale: Story, id: Id, typed: Str) -> Objection? {
  before = copy tale
  objection = tale.plan.objection(tale.album, id, typed)
  tale.apply(:rename(id, typed), tale.stage())
  if objection is not none { expect tale == before }
  objection
}
