// The family tree, which lies across both pages of the album.
import ../drawing/sitter { Sitter }
import ../drawing/ties { Bond }
import ../reading
import ../rules/page { year_of }
import ../story/calendar { is_reunion }
import ../story/kin { names_of }
import ../story/reach { Reach }
import ../story/tree { raisers }
import ../tracing
import ./close_up { CloseUp }
import ./tree_drawing { TreeDrawing }

pub view FamilyTree() {
  <section id="tree" aria-labelledby="tree-title" tabindex="-1" on.keydown.escape={tracing.close()}>
    <header>
      <h2 id="tree-title">"The family in {year_of(reading.number)}"</h2>
      <p class="aside">
        if is_reunion(reading.number) {
          "Choose someone, and then a feature to follow."
        } else {
          "To follow a feature, open a reunion, one of the years edged in gold."
        }
      </p>
      <ul class="key" aria-label="Key">
        for bond in Bond.all {
          <li><span class="sample sample-{bond.name}"></span> {bond.label}</li>
        }
        <li><span class="sample sample-thread"></span> "Handed down"</li>
      </ul>
      <button class="small" on.click={tracing.close()}>"Close the tree"</button>
    </header>
    <div class="spread">
      <TreeDrawing/>
      if tracing.subject is some(who) { <Chosen who={who} key={who.id}/> }
    </div>
  </section>
}

view Chosen(who: Sitter) {
  live raised_by = raisers(tracing.book, who.id)

  // On a phone it's below the drawing, and may be off the screen.
  task come_into_view { Window.scroll_into_view("chosen") }

  <section id="chosen" class="sheet" aria-label="{who.name()}’s close-up" tabindex="-1">
    <CloseUp
      who={who}
      followed={tracing.following?.feature}
      on.touch={tracing.choose(who.id, value)}
    >
      if not @raised_by.is_empty() {
        <p class="raised">"Raised by {names_of(tracing.book, reading.number, @raised_by)}."</p>
      }
    </CloseUp>
    <div id="reach" role="status">
      if tracing.following is some(found) { <Reached found={found}/> }
    </div>
  </section>
}

view Reached(found: Reach) {
  task keep_in_view {
    restart on found

    Window.scroll_into_view("reach-title")
  }

  <h3 id="reach-title" class="ruled">{found.summary(tracing.book)}</h3>
  <ul>
    for it in found.handings {
      <li>"{tracing.book.name(it.to)}, from {tracing.book.name(it.from)}"</li>
    }
  </ul>
}
