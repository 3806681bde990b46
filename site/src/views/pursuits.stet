// The dialog in which someone tries on each way of spending the next five years.
import widgets/dialog
import ../drawing/sitter { Sitter }
import ../reading
import ../rules/habits { Pursuit }
import ../rules/page { years_a_page }
import ../rules/sitting { Stay, portray_adult }
import ./picture { Cameo }

pub view PursuitDialog(who: Sitter, chosen: Pursuit, on.close) {
  fn choose(pursuit: Pursuit) {
    reading.take_up(who.id, pursuit)
    on.close()
  }

  <dialog.Dialog class="chooser" aria-label="{who.name()}’s next five years" on.close={on.close()}>
    <header>
      <h2>"How will {who.name()} spend the next five years?"</h2>
      <button class="ghost" on.click={on.close()}>"Close"</button>
    </header>
    <p class="aside">
      "Each life has its own expression. The more hours a day at home, the more of it the children see."
    </p>
    <div class="cards">
      for pursuit in Pursuit.all {
        later = five_years_on(who, pursuit)
        worn = later.portrait.expression
        <button
          class="plain"
          data-pursuit={pursuit.name}
          aria-pressed={pursuit == chosen}
          autofocus={pursuit == chosen}
          on.click={choose(pursuit)}
        >
          <Cameo who={later} crop={:bust}/>
          <strong class="sentence">{pursuit.label}</strong>
          <span class="tone tone-{worn.name}">
            if pursuit == :ease { "old habit: {worn.name}" } else { {worn.label} }
          </span>
          <span class="aside">"{pursuit.hours.with_noun("hour", "hours")} at home"</span>
        </button>
      }
    </div>
  </dialog.Dialog>
}

fn five_years_on(who: Sitter, pursuit: Pursuit) -> Sitter {
  stay = Stay { person: who.id, home: who.portrait.home, pursuit }
  later = portray_adult(who.portrait, stay, who.portrait.age + years_a_page)
  Sitter { ..who, portrait: later.portrait, pursuit }
}
