import ./bones { Bone }
import ./habits { Expression }

// Anything on a face that can be followed back. An expression includes the lines that it leaves.
pub type Feature = bone(Bone) | habit(Expression)

pub fn Feature.word(self) -> Str {
  match self {
    :bone(it) => it.name
    :habit(it) => it.name
  }
}

pub fn Feature.label(self) -> Str {
  match self {
    :bone(it) => it.name
    :habit(it) => it.label
  }
}
