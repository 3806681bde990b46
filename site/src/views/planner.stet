// The right-hand page, on which the next five years are planned.
import extra/sortable
import ../reading
import ../rules/page { Home, year_of }
import ../rules/person { Id }
import ../story/plan { most_living }
import ./ending { Ending }
import ./lived { AlreadyLived }
import ./rename { RenameDialog }
import ./resident { Resident }
import ./turn_bar { TurnBar }

pub view NextYears() {
  if reading.number < reading.latest {
    <AlreadyLived number={reading.number}/>
  } else if reading.tale.is_over() {
    <Ending/>
  } else {
    // A menu or a dialog that's open doesn't outlast the page that it was about.
    <Planner key={(reading.tale.seed, reading.latest)}/>
    <TurnBar/>
  }
}

view Planner() {
  var renaming: Id? = none
  live households = Home.all.map(home => reading.plan.living_in(home))
  live board = sortable.board(
    @households,
    choice => choice.person,
    choice => reading.planned_name(choice.person),
    on.move: reading.move(value.id, Home.all[value.to.list]),
  )

  <div class="sheet">
    <h2>"{year_of(reading.latest)} to {reading.book.next_year()}"</h2>
    <p class="aside">
      "The family has its own ideas, and you may change any of them. Children copy the face that they see most at home."
    </p>
    if reading.plan.is_full() {
      <p class="alert" role="status">
        "There’s no room for anyone new. A reunion photograph holds {most_living}."
      </p>
    }
    for index, home in Home.all key home {
      <section class="home" id="home-{home.name}">
        <h3 class="ruled">{home.label}</h3>
        if reading.plan.has_children_alone(reading.book, home) {
          <p class="alert danger" role="alert">
            "Children can’t live alone. Move an adult in, or move them out."
          </p>
        }
        <sortable.Column board={@board} index={index} label={home.label}>
          view row(choice) {
            <Resident choice={choice} on.rename={@renaming = choice.person}/>
          }
        </sortable.Column>
        if @households[index].is_empty() {
          <p class="aside vacant">"Standing empty. Drag someone here."</p>
        }
      </section>
    }
  </div>
  if @renaming is some(id) { <RenameDialog id={id} on.close={@renaming = none}/> }
}
