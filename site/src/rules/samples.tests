// People for the rules' tests.
import ./bones { Bones }
import ./person { Profile }

pub const sharp = Bones { nose: :hawk, jaw: :pointed, brows: :winged }
pub const soft = Bones { nose: :button, jaw: :round, brows: :arched }

pub fn profile(name: Str, born: Int) -> Profile {
  Profile { name, sex: :female, born, lifespan: 80, skin: 20, hair: :brown, taste: 0 }
}
