// People for the rules' tests.
import ./bones { Bones }
import ./album { Album }
import ./habits { Pursuit }
import ./page { Home }
import ./person { Birth, Id, Profile }
import ./sitting { Stay }

pub const sharp = Bones { nose: :hawk, jaw: :pointed, brows: :winged }
pub const soft = Bones { nose: :button, jaw: :round, brows: :arched }

pub fn profile(name: Str, born: Int) -> Profile {
  Profile { name, sex: :female, born, lifespan: 80, skin: 20, hair: :brown, taste: 0 }
}

pub fn man(name: Str, born: Int) -> Profile { Profile { ..profile(name, born), sex: :male } }

pub fn stay(id: Id, home: Home, pursuit: Pursuit) -> Stay { Stay { person: id, home, pursuit } }

pub const anton = 0
pub const ilse = 1
pub const clara = 2
pub const mina = 3

// Anton conducts and Ilse bakes. Their daughter Clara adopts Mina, who spends her first three years
// with Clara and the rest with Anton, once he has retired. The last page is 1930.
pub fn conductors_album() -> Album {
  var book = Album()
  _ = book.welcome(man("Anton", 1850), sharp, :founder)
  _ = book.welcome(profile("Ilse", 1860), soft, :partner_of(anton))
  birth = Birth { mother: ilse, father: anton, nose: :father, jaw: :mother, brows: :mother }
  _ = book.add_baby(profile("Clara", 1887), birth)
  _ = book.welcome(profile("Mina", 1907), soft, :adopted_by([clara]))

  working = [stay(anton, :house, :conducting), stay(ilse, :house, :baking)]
  for _ in 0..4 { book.add_page(working + [stay(clara, :house, :ease)]) }
  book.add_page(working + [stay(clara, :flat, :ease), stay(mina, :flat, :ease)])

  retired = [stay(anton, :farm, :ease), stay(clara, :flat, :cards)]
  for _ in 0..3 { book.add_page(retired + [stay(mina, :farm, :ease)]) }
  book.add_page(retired + [stay(mina, :cottage, :sailing)])
  book
}
