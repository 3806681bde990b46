import ../drawing/composite { family_face }
import ../reading
import ../rules/bones { Bone }
import ../rules/page { first_year, year_of }
import ../story/names/lists { surname }
import ./picture { Cameo }

pub view Ending() {
  live nobody = family_face(reading.book)
  live features = Bone.all.map(bone => "the {@nobody.person.bones.describe(bone)}").join(", ")

  <div class="sheet ending">
    <p class="aside">
      if reading.plan.choices.is_empty() {
        "Nobody is left to photograph. "
      } else {
        "The album is full. "
      }
      "It holds {reading.book.family.people.size} people and {year_of(reading.latest) - first_year} years."
    </p>
    <h2>"The {surname(reading.tale.seed)} face"</h2>
    <div class="locket"><Cameo who={@nobody} crop={:bust}/></div>
    <p>
      "Nobody sat for this portrait. It has what the photographs show most often: {@features} and the {@nobody.portrait.expression.label}."
    </p>
  </div>
}
