// The people of the family tree, and the lines between them.
import ../drawing/branches { Place, column_width, lay_out, row_height }
import ../drawing/lettering { name_size }
import ../drawing/sitter { sitter_on }
import ../drawing/ties { thread, ties }
import ../reading
import ../story/kin { names_of }
import ../story/tree { Relative, dates, relatives }
import ../tracing
import ./picture { Cameo }

pub view TreeDrawing() {
  live everyone = relatives(tracing.book)
  live places = lay_out(tracing.book, @everyone.map(it => it.id))
  live width = (@places.map(it => it.x).max() else 0) + column_width / 2
  live height = ((@places.last()?.row else 0) + 1) * row_height

  // A large tree scrolls, so it opens at whoever is chosen, or else at its top.
  task keep_in_view {
    restart on tracing.subject?.id, @width

    id = tracing.subject?.id else @places.first()?.id else return
    Window.scroll_into_view("member-{id}")
  }

  <div class="frame">
    <div class="drawing" style.--width="{@width}" style.--height="{@height}">
      <svg viewBox="0 0 {@width} {@height}" aria-hidden="true">
        for tie in ties(tracing.book, @places) {
          <path
            class="tie tie-{tie.bond.name}"
            d={tie.path}
            data-from={names_of(tracing.book, reading.number, tie.from)}
            data-to={tracing.book.name(tie.id)}
          />
        }
        <Threads places={@places}/>
      </svg>
      for place in @places {
        member = @everyone.first_where(it => it.id == place.id) else continue
        <Member member={member} place={place}/>
      }
    </div>
  </div>
}

view Threads(places: [Place]) {
  <marker
    id="arrow"
    viewBox="0 0 6 6"
    refX="4.5"
    refY="3"
    markerWidth="4.5"
    markerHeight="4.5"
    orient="auto"
  >
    <path class="arrow" d="M 0 0 L 6 3 L 0 6 Z"/>
  </marker>
  for handing in tracing.following?.handings else [] {
    path = thread(tracing.book, places, handing.from, handing.to) else continue
    <path
      class="red-thread"
      d={path}
      marker-end="url(#arrow)"
      data-from={tracing.book.name(handing.from)}
      data-to={tracing.book.name(handing.to)}
    />
  }
}

view Member(member: Relative, place: Place) {
  live sitter = sitter_on(tracing.book, member.page, member.id)
  live is_chosen = tracing.subject?.id == member.id
  live is_lit = tracing.following?.lights(member.id)

  who = @sitter else return

  <div class="place" style.--x="{place.x}" style.--y="{place.row * row_height}">
    <button
      id="member-{who.id}"
      class="plain member"
      class.reached={@is_lit == true}
      class.faded={@is_lit == false}
      aria-pressed={@is_chosen}
      data-name={who.name()}
      data-row="{place.row}"
      on.click={tracing.choose(who.id, none)}
    >
      <Cameo who={who} lit={if @is_lit == true { tracing.following?.feature } else { none }}/>
      <strong style.--size="{name_size(who.name())}%">{who.name()}</strong>
      <span class="dates">{dates(tracing.book, who.portrait)}</span>
    </button>
    // The close-up comes after everyone in the tree, which is a long way by keyboard.
    if @is_chosen {
      <button class="small skip" on.click={Window.focus("chosen")}>"To the close-up"</button>
    }
  </div>
}
