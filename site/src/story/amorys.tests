// The family of everyone's first album, whom most tests use.
//
// Leopold conducts, and Bertha bakes until 1900 and then watches the stars. Their daughters are
// Mabel (born 1887), Rosa (1891) and Mina (1897). Mabel, a clown, and Felix, a satirist, have
// adopted Bea (1917). Rosa, a baker, lives with Julius, who keeps accounts.
import ./plan { Hope }
import ./story { Story }

const seed = 22

pub const leopold = 0
pub const bertha = 1
pub const mabel = 2
pub const rosa = 3
pub const mina = 4
pub const felix = 5
pub const bea = 6
pub const julius = 7

// The first album, left to itself until this year. A reader first sees it in 1920.
pub fn amorys_in(year: Int) -> Story {
  var tale = Story(seed)
  while tale.album.next_year() <= year { tale.turn_page() }
  tale
}

// The first album in 2025, if everyone has a baby or adopts whenever that's allowed.
pub fn crowded_amorys() -> Story {
  var tale = amorys_in(1920)
  while not tale.is_over() {
    for choice in copy tale.plan.choices {
      for wish in [Hope.baby, :adoption] {
        if tale.plan.choice(choice.person)?.hope is none {
          tale.apply(:hope_for(choice.person, wish), tale.stage())
        }
      }
    }

    tale.turn_page()
  }

  tale
}

test "each of these ids is the person that it's named for" {
  ids = [leopold, bertha, mabel, rosa, mina, felix, bea, julius]
  expect ids.map(id => amorys_in(1920).album.name(id)).join(" ")
    == "Leopold Bertha Mabel Rosa Mina Felix Bea Julius"
}
