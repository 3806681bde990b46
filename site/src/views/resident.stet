// One person's row in the plan.
import widgets/menus
import ../drawing/sitter { Sitter, sitter_on }
import ../reading
import ../rules/page { Home }
import ../story/plan { Choice }
import ./picture { Cameo }

pub view Resident(choice: Choice) {
  live sitter = sitter_on(reading.book, reading.latest, choice.person)

  who = @sitter else return

  <div class="resident" data-name={who.name()}>
    <Cameo who={who}/>
    <div class="details">
      <div class="heading">
        <span class="name"><strong>{who.name()}</strong> ", {who.portrait.age}"</span>
        <MoveMenu who={who} home={choice.home}/>
      </div>
    </div>
  </div>
}

view MoveMenu(who: Sitter, home: Home) {
  <menus.Menu class="ghost small" aria-label="Move {who.name()} to another home">
    view label() { "Move" }
    for other in Home.all {
      <menus.RadioItem checked={other == home} on.click={reading.move(who.id, other)}>
        "To {other.phrase}"
      </menus.RadioItem>
    }
  </menus.Menu>
}
