// Someone whom the reader has picked out, and perhaps one of their features. A pick is kept while
// the pages turn, and applies to any page of its album that it fits.
import ../rules/feature { Feature }
import ../rules/page { Portrait }
import ../rules/person { Id }
import ./calendar { is_reunion }
import ./trail { has_feature }

pub type Pick { seed: u32, person: Id, feature: Feature? }

pub fn Pick.new(seed: u32, person: Id, feature: Feature?) -> Pick { Pick { seed, person, feature } }

// Who was picked, if that was in the album of this seed. In another, the id would be someone
// else's.
pub fn Pick.person_in(self, seed: u32) -> Id? {
  if @seed == seed { @person } else { none }
}

// The picked feature, if it can be followed from this portrait while page `number` is open.
pub fn Pick.feature_to_follow(self, portrait: Portrait, number: Size) -> Feature? {
  feature = try @feature
  if is_reunion(number) and has_feature(portrait, feature) { feature } else { none }
}
