// What is true of a person for life. Whatever changes with the years is in their portraits.
import ./bones { Bone, Bones }

// A person's place in the family's list.
pub type Id = Size

pub table Sex | they: Str | their: Str | child: Str {
  female      | "she"     | "her"      | "daughter"
  male        | "he"      | "his"      | "son"
}

pub type Hair = black | brown | auburn | fair
pub type Tone = Int where 0 <= it <= 100

pub data Profile {
  // The name that they came with. A portrait may have another.
  name: Text,
  sex: Sex,
  born: Int,
  // The first photograph that shows them at this age or older is their last.
  lifespan: Int,
  skin: Tone,
  hair: Hair,
  // This picks their haircut and their clothes from those of the day.
  taste: u8,
}

pub type Side = mother | father

// Each bone comes whole from one side or the other.
pub data Birth { mother: Id, father: Id, nose: Side, jaw: Side, brows: Side }

pub fn Birth.giver(self, bone: Bone) -> Id {
  claim result == @mother or result == @father

  side = match bone {
    :nose => @nose
    :jaw => @jaw
    :brows => @brows
  }

  if side == :mother { @mother } else { @father }
}

// The ways into the family for someone whose birth parents aren't in it.
pub type Arrival = founder | partner_of(Id) | adopted_by(List<Id>)
pub type Origin = born(Birth) | arrived(Arrival)

pub data Person { key id: Id, profile: Profile, bones: Bones, origin: Origin }

// Their name in a portrait or a choice that has this `goes_by`.
pub fn Person.name(self, goes_by: Text?) -> Text { goes_by else @profile.name }

pub fn Person.has_birth_parent(self, parent: Id) -> Bool {
  @origin is :born(birth) and (parent == birth.mother or parent == birth.father)
}

// Whether one of the two joined the family as the other's partner.
pub fn Person.is_partner_of(self, other: Person) -> Bool {
  @origin == :arrived(:partner_of(other.id)) or other.origin == :arrived(:partner_of(@id))
}

// Whose partner they joined the family as, if anyone's.
pub fn Person.joined(self) -> Id? {
  if @origin is :arrived(:partner_of(partner)) { partner } else { none }
}

pub fn can_have_baby(mother: Person, father: Person) -> Bool {
  mother.profile.sex == :female and father.profile.sex == :male and mother.is_partner_of(father)
}

pub fn Person.is_adopted(self) -> Bool { @origin is :arrived(:adopted_by(_)) }

// Their parents by birth or by adoption.
pub fn Person.parents(self) -> List<Id> {
  match @origin {
    :born(birth) => [birth.mother, birth.father]
    :arrived(:adopted_by(parents)) => parents
    :arrived(_) => []
  }
}
