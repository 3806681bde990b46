// The parts of a face that a person is born with.

pub type Bone = nose | jaw | brows

pub type Nose = button | hawk | straight | broad | upturned | bulbous
pub type Jaw = round | square | pointed | lantern | cleft | heavy
pub type Brows = level | arched | bushy | joined | winged | sloping

pub data Bones { nose: Nose, jaw: Jaw, brows: Brows }

pub fn Bones.shares(self, other: Bones, bone: Bone) -> Bool {
  match bone {
    :nose => @nose == other.nose
    :jaw => @jaw == other.jaw
    :brows => @brows == other.brows
  }
}

pub fn Bones.describe(self, bone: Bone) -> Text {
  match bone {
    :nose => "{@nose.name} nose"
    :jaw => "{@jaw.name} jaw"
    :brows => "{@brows.name} brows"
  }
}
