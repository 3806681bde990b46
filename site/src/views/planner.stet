// The right-hand page, on which the next five years are planned.
import icons { Icon }
import extra/sortable
import ../pressing
import ../reading
import ../rules/page { Home, year_of }
import ../rules/person { Id }
import ../story/calendar { reunion_after }
import ../story/plan { most_living }
import ./ending { Ending }
import ./lived { AlreadyLived }
import ./rename { RenameDialog }
import ./resident { Resident }

pub view NextYears() {
  if reading.number < reading.latest {
    <AlreadyLived number={reading.number}/>
  } else if reading.tale.is_over() {
    <Ending/>
  } else {
    // A menu or a dialog that's open doesn't outlast the page that it was about.
    <Planner key={(reading.tale.seed, reading.latest)}/>
    <TurnBar/>
  }
}

view Planner() {
  var renaming: Id? = none
  live households = Home.all.map(home => reading.plan.living_in(home))
  live board = sortable.board(
    @households,
    choice => choice.person,
    choice => reading.planned_name(choice.person),
    on.move: reading.move(value.id, Home.all[value.to.list]),
  )

  <div class="sheet">
    <h2>"{year_of(reading.latest)} to {reading.book.next_year()}"</h2>
    <p class="aside">
      "The family has its own ideas, and you may change any of them. Children copy the face that they see most at home."
    </p>
    if reading.plan.is_full() {
      <p class="alert" role="status">
        "There’s no room for anyone new. A reunion photograph holds {most_living}."
      </p>
    }
    for index, home in Home.all key home {
      <section class="home" id="home-{home.name}">
        <h3 class="ruled">{home.label}</h3>
        if reading.plan.has_children_alone(reading.book, home) {
          <p class="alert danger" role="alert">
            "Children can’t live alone. Move an adult in, or move them out."
          </p>
        }
        <sortable.Column board={@board} index={index} label={home.label}>
          view row(choice) {
            <Resident choice={choice} on.rename={@renaming = choice.person}/>
          }
        </sortable.Column>
        if @households[index].is_empty() {
          <p class="aside vacant">"Standing empty. Drag someone here."</p>
        }
      </section>
    }
  </div>
  if @renaming is some(id) { <RenameDialog id={id} on.close={@renaming = none}/> }
}

view TurnBar() {
  var pressed_at = 0.0
  live unattended =
    Home.all.first_where(home => reading.plan.has_children_alone(reading.book, home))

  // A turn can't be undone, so it ignores a second press that was meant for whatever was here
  // before, such as "Return to 1920".
  fn turn(click: PointerEvent) {
    if not pressing.is_repeat(click, @pressed_at) { reading.turn_page() }
  }

  // A press on the bar itself uncovers nothing, so the page needn't remember it.
  <footer
    class="sheet-footer"
    on.pointerdown={@pressed_at = event.time_stamp}
    on.pointerup={event.stop_propagation()}
  >
    <p class="aside">
      if @unattended is some(home) {
        "{home.label} needs an adult."
      } else {
        "The next reunion is in {year_of(reunion_after(reading.latest))}."
      }
    </p>
    <button class="primary" disabled={not reading.tale.can_turn()} on.click={turn(event)}>
      "Turn to {reading.book.next_year()}" <Icon name={icons.arrow_right}/>
    </button>
  </footer>
}
