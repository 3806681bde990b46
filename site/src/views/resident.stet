// One person's row in the plan.
import icons { Icon }
import widgets/menus
import ../drawing/sitter { Sitter, sitter_on }
import ../reading
import ../rules/habits { Pursuit }
import ../rules/page { Home, Portrait, childhood_years, years_a_page }
import ../rules/person { Id }
import ../story/kin { relation }
import ../story/outlook { expected_baby, shares_seen }
import ../story/plan { Choice }
import ./hopes { Hopes }
import ./name_and_age { NameAndAge }
import ./picture { Cameo }
import ./pursuits { PursuitDialog }
import ./upbringing_bar { UpbringingBar }

pub view Resident(choice: Choice, on.rename) {
  live sitter = sitter_on(reading.book, reading.latest, choice.person)

  pictured = @sitter else return
  who = under_planned_name(pictured, choice)

  <div class="resident" data-name={who.name()}>
    <Cameo who={who}/>
    <div class="details">
      <div class="heading">
        <span class="name"><NameAndAge who={who}/></span>
        <span class="aside relation">
          {relation(reading.book, who.id, id => reading.planned_name(id))}
        </span>
        <span class="actions">
          <button class="ghost small" aria-label="Rename {who.name()}" on.click={on.rename()}>
            "Rename"
          </button>
          <MoveMenu who={who} home={choice.home}/>
        </span>
      </div>
      if choice.home != who.portrait.home {
        <p class="aside moving">"Moving here from {who.portrait.home.phrase}"</p>
      }
      if who.portrait.age >= childhood_years {
        <Occupation who={who} pursuit={choice.pursuit}/>
        <Hopes who={who} hope={choice.hope}/>
        <Baby planner={who.id}/>
      } else if not reading.plan.has_children_alone(reading.book, choice.home) {
        <Childhood who={who}/>
      }
    </div>
  </div>
}

// The planner shows a new name at once, though no portrait has it until the page is turned. So a
// row and its dialogs are drawn from a copy of the latest portrait that has the name.
fn under_planned_name(pictured: Sitter, choice: Choice) -> Sitter {
  Sitter { ..pictured, portrait: Portrait { ..pictured.portrait, goes_by: choice.goes_by } }
}

view Occupation(who: Sitter, pursuit: Pursuit) {
  var is_choosing = false

  <p class="forecast">
    <button
      class="small pursuit"
      aria-label="{who.name()}: {pursuit.label}"
      on.click={@is_choosing = true}
    >
      <span class="sentence">{pursuit.label}</span> <Icon name={icons.chevron_down}/>
    </button>
    " with a " <ComingExpression id={who.id}/>
  </p>
  if @is_choosing {
    <PursuitDialog who={who} chosen={pursuit} on.close={@is_choosing = false}/>
  }
}

view Childhood(who: Sitter) {
  live is_last_chance = who.portrait.age + years_a_page >= childhood_years

  <p class="forecast">
    if @is_last_chance { "Will leave childhood with a " } else { "Will be copying a " }
    <ComingExpression id={who.id}/> ", having seen:"
  </p>
  <UpbringingBar shares={shares_seen(reading.future.pages, who.id)}/>
}

view Baby(planner: Id) {
  baby = expected_baby(reading.book, reading.future, planner) else return

  <p class="forecast baby">
    "The baby will be copying a " <ComingExpression id={baby.person}/> ", having seen:"
  </p>
  <UpbringingBar shares={shares_seen(reading.future.pages, baby.person)}/>
}

view ComingExpression(id: Id) {
  worn = reading.future.pages[reading.latest + 1].portrait(id)?.expression else return

  <span class="tone tone-{worn.name}">{worn.label}</span>
}

view MoveMenu(who: Sitter, home: Home) {
  // The row is drawn afresh in its new home, so the focus has to be sent after it.
  fn move_to(other: Home) {
    reading.move(who.id, other)
    Window.focus("move-{who.id}")
  }

  <menus.Menu id="move-{who.id}" class="ghost small" aria-label="Move {who.name()} to another home">
    view label() { "Move" }
    for other in Home.all {
      <menus.RadioItem checked={other == home} on.click={move_to(other)}>
        "To {other.phrase}"
      </menus.RadioItem>
    }
  </menus.Menu>
}
