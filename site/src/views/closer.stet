// One face, studied: its features, where one of them came from, and how it has aged.
import ../drawing/sitter { Sitter, sitter_on }
import ../looking
import ../reading
import ../story/calendar { is_reunion }
import ../story/outlook { shares_seen }
import ./close_up { CloseUp }
import ./picture { Cameo }
import ./thread { Thread }
import ./upbringing_bar { UpbringingBar }

pub view Closer() {
  <div class="sheet">
    if looking.subject is some(who) {
      <CloseUp
        who={who}
        followed={looking.following?.feature}
        on.touch={looking.touch(who.id, value)}
      >
        if not is_reunion(reading.number) {
          <p class="aside hint">
            "Features can be followed back at reunions, the years edged in gold."
          </p>
        }
      </CloseUp>
      if looking.following is some(following) { <Thread who={who} following={following}/> }
      <Childhood who={who}/>
      <Lifetime who={who}/>
    } else {
      <h2>"Touch a face in the photograph"</h2>
      <p class="aside">
        "You’ll see how the years have marked it. At a reunion, touch a nose, a jaw, a brow, a mouth or a single crease to follow it back."
      </p>
    }
  </div>
}

view Childhood(who: Sitter) {
  shares = shares_seen(reading.book.pages[..reading.number + 1], who.id)

  if not shares.is_empty() {
    <h3 class="ruled">"The faces {who.person.profile.sex.they} grew up with"</h3>
    <UpbringingBar shares={shares}/>
  }
}

view Lifetime(who: Sitter) {
  <h3 class="ruled">"Through the years"</h3>
  <div class="lifetime">
    for number in 0..reading.book.pages.size {
      then = sitter_on(reading.book, number, who.id) else continue
      <button
        class="plain"
        aria-label="{who.name()} at {then.portrait.age}, in {then.year()}"
        aria-pressed={number == reading.number}
        on.click={reading.open(number)}
      >
        <Cameo who={then}/>
        {then.portrait.age}
      </button>
    }
  </div>
}
