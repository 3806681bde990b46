// One face, studied: its features, where one of them came from, and how it has aged.
import ../drawing/sitter { Sitter, sitter_on }
import ../looking
import ../reading
import ../rules/bones { Bone }
import ../rules/feature { Feature }
import ../story/kin { relation }
import ../story/outlook { shares_seen }
import ../story/story { is_reunion }
import ./picture { Cameo }
import ./thread { Thread }
import ./touchable { Touchable }
import ./upbringing_bar { UpbringingBar }

pub view Closer() {
  <div class="sheet">
    if looking.subject is some(who) {
      <CloseUp who={who}/>
      if looking.following is some(following) { <Thread who={who} following={following}/> }
      <Childhood who={who}/>
      <Lifetime who={who}/>
    } else {
      <h2>"Touch a face in the photograph"</h2>
      <p class="aside">
        "You’ll see how the years have marked it. At a reunion, touch a nose, a jaw, a brow, a mouth or a single crease to follow it back."
      </p>
    }
  </div>
}

view CloseUp(who: Sitter) {
  <div id="close-up">
    <svg viewBox="-66 -84 132 182" role="img" aria-label="{who.name()}, close up">
      <Touchable who={who}/>
    </svg>
    <div>
      <h2>"{who.name()}, {who.portrait.age}"</h2>
      <p class="aside sentence">
        "{relation(reading.book, who.id)}, born {who.person.profile.born}"
      </p>
      <h3>"Born with"</h3>
      <div class="features">
        for bone in Bone.all {
          <FeatureButton who={who} shown={:bone(bone)} label={who.person.bones.describe(bone)}/>
        }
      </div>
      <h3>"Worn in"</h3>
      <div class="features">
        for worn in who.portrait.lines.marks() {
          years = who.portrait.lines.years_of(worn).with_noun("year", "years")
          <FeatureButton who={who} shown={:habit(worn)} label="{worn.label}, {years}"/>
        }
      </div>
      if not is_reunion(reading.number) {
        <p class="aside hint">
          "Features can be followed back at reunions, the years edged in gold."
        </p>
      }
    </div>
  </div>
}

view FeatureButton(who: Sitter, shown: Feature, label: Str) {
  <button
    class="plain"
    aria-pressed={looking.following?.feature == shown}
    disabled={not is_reunion(reading.number)}
    on.click={looking.touch(who.id, shown)}
  >
    {label}
  </button>
}

view Childhood(who: Sitter) {
  shares = shares_seen(reading.book.pages[..reading.number + 1], who.id)

  if not shares.is_empty() {
    <h3 class="ruled">"The faces {who.person.profile.sex.they} grew up with"</h3>
    <UpbringingBar shares={shares}/>
  }
}

view Lifetime(who: Sitter) {
  <h3 class="ruled">"Through the years"</h3>
  <div class="lifetime">
    for number in 0..reading.book.pages.size {
      then = sitter_on(reading.book, number, who.id) else continue
      <button
        class="plain"
        aria-label="{then.name()} at {then.portrait.age}, in {then.year()}"
        aria-pressed={number == reading.number}
        on.click={reading.open(number)}
      >
        <Cameo who={then}/>
        {then.portrait.age}
      </button>
    }
  </div>
}
