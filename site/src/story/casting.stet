// Invents the people who join the family.
import random { Rng }
import ../rules/bones { Bones, Brows, Jaw, Nose }
import ../rules/habits { Pursuit }
import ../rules/person { Birth, Hair, Person, Profile, Sex, Side }
import ./names/comparing { is_unlike }
import ./names/lists { first_name }

// Nobody dies younger, so every child has a parent alive until they've grown up.
pub const shortest_life = 70
const longest_life = 88

pub data Stranger { profile: Profile, bones: Bones, pursuit: Pursuit }

pub fn Stranger.is_same_but_for_name(self, other: Stranger) -> Bool {
  self == Stranger { ..other, profile: Profile { ..other.profile, name: @profile.name } }
}

pub fn has_likely_lifespan(profile: Profile) -> Bool {
  shortest_life <= profile.lifespan <= longest_life
}

pub fn pick<T: Copy>(edit dice: Rng, items: [T]) -> T { items[dice.below(items.size)] }

pub fn any_work(edit dice: Rng) -> Pursuit {
  pick(edit dice, Pursuit.all.filter(it => it != :ease))
}

pub fn stranger(edit dice: Rng, sex: Sex, born: Int, taken: [Text]) -> Stranger {
  claim result.profile.sex == sex and result.profile.born == born
  claim result.profile.lifespan >= 70
  claim is_unlike(result.profile.name, taken)

  Stranger {
    profile: Profile {
      name: first_name(sex, born, taken, ahead: dice.below(8)),
      sex,
      born,
      lifespan: shortest_life + dice.below(longest_life - shortest_life + 1),
      skin: dice.below(101),
      hair: pick(edit dice, Hair.all),
      taste: u8(dice.below(256)),
    },
    bones: Bones {
      nose: pick(edit dice, Nose.all),
      jaw: pick(edit dice, Jaw.all),
      brows: pick(edit dice, Brows.all),
    },
    pursuit: any_work(edit dice),
  }
}

// A baby's skin is somewhere between their parents', and their hair is one parent's.
pub fn baby(
  edit dice: Rng,
  mother: Person,
  father: Person,
  born: Int,
  taken: [Text],
) -> (Profile, Birth) {
  claim result.0.born == born and result.1.mother == mother.id and result.1.father == father.id
  claim is_unlike(result.0.name, taken)

  sex = pick(edit dice, Sex.all)
  share = 3 + dice.below(5)
  profile = Profile {
    ..stranger(edit dice, sex, born, taken).profile,
    skin: (mother.profile.skin * share + father.profile.skin * (10 - share)) / 10,
    hair: pick(edit dice, [mother.profile.hair, father.profile.hair]),
  }

  birth = Birth {
    mother: mother.id,
    father: father.id,
    nose: pick(edit dice, Side.all),
    jaw: pick(edit dice, Side.all),
    brows: pick(edit dice, Side.all),
  }

  (profile, birth)
}
