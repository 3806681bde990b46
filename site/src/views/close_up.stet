// One portrait, enlarged, beside a button for each of its features.
import ../drawing/sitter { Sitter }
import ../reading
import ../rules/bones { Bone }
import ../rules/feature { Feature }
import ../story/calendar { is_reunion }
import ../story/kin { relation }
import ./name_and_age { NameAndAge }
import ./touchable { Touchable }

pub view CloseUp(who: Sitter, followed: Feature?, children: view(), on.touch: Feature) {
  <div id="close-up">
    <svg viewBox="-66 -84 132 182" role="img" aria-label="{who.name()}, close up">
      <Touchable who={who} lit={followed} on.touch={on.touch(value)}/>
    </svg>
    <div>
      <h2><NameAndAge who={who}/></h2>
      // A partner's line begins with a name, which keeps the capitals that it was given.
      <p class="aside" class.sentence={who.person.joined() is none}>
        "{relation(reading.book, who.id, id => reading.name(id))}, born {who.person.profile.born}"
      </p>
      <h3>"Born with"</h3>
      <div class="features">
        for bone in Bone.all {
          <FeatureButton
            label={who.person.bones.describe(bone)}
            is_followed={followed == :bone(bone)}
            on.press={on.touch(:bone(bone))}
          />
        }
      </div>
      <h3>"Worn in"</h3>
      <div class="features">
        for worn in who.portrait.lines.marks() {
          years = who.portrait.lines.years_of(worn).with_noun("year", "years")
          <FeatureButton
            label="{worn.label}, {years}"
            is_followed={followed == :habit(worn)}
            on.press={on.touch(:habit(worn))}
          />
        }
      </div>
      children()
    </div>
  </div>
}

view FeatureButton(label: Str, is_followed: Bool, on.press) {
  <button
    class="plain"
    aria-pressed={is_followed}
    disabled={not is_reunion(reading.number)}
    on.click={on.press()}
  >
    {label}
  </button>
}
