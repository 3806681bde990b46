// Adding to the family, by a partner, a baby or an adoption.
import icons { Icon }
import widgets/dialog
import ../drawing/sitter { Sitter }
import ../reading
import ../rules/bones { Bone }
import ../rules/person { Person }
import ../rules/sitting { Stay, portray_adult }
import ../story/casting { Stranger }
import ../story/plan { Hope }
import ../story/suitors { suitors }
import ./name_and_age { NameAndAge }
import ./picture { Cameo }

pub view Hopes(who: Sitter, hope: Hope?) {
  var is_courting = false

  // Someone who already has a hope can swap it for another, even when the family is full.
  live has_no_room = hope is none and reading.plan.is_full()

  fn toggle(wish: Hope) {
    if hope == wish { reading.give_up_hope(who.id) } else { reading.hope_for(who.id, wish) }
  }

  <div class="hopes" role="group" aria-label="{who.name()}’s hopes">
    if reading.plan.can_court(reading.book, who.id) {
      <button
        class="plain"
        aria-pressed={hope is some(:partner(_))}
        disabled={@has_no_room}
        on.click={@is_courting = true}
      >
        <Icon name={icons.heart}/>
        if hope is some(:partner(suitor)) {
          "Will settle down with {suitor.profile.name}"
        } else {
          "Find a partner"
        }
      </button>
    }
    if reading.plan.allows(reading.book, who.id, :baby) {
      <button
        class="plain"
        aria-pressed={hope is some(:baby)}
        disabled={@has_no_room}
        on.click={toggle(:baby)}
      >
        <Icon name={icons.baby}/>
        if hope is some(:baby) { "Will have a baby" } else { "Have a baby" }
      </button>
    }
    if reading.plan.allows(reading.book, who.id, :adoption) {
      <button
        class="plain"
        aria-pressed={hope is some(:adoption)}
        disabled={@has_no_room}
        on.click={toggle(:adoption)}
      >
        <Icon name={icons.hand_heart}/>
        if hope is some(:adoption) { "Will adopt" } else { "Adopt" }
      </button>
    }
  </div>
  if @is_courting {
    <SuitorDialog who={who} hope={hope} on.close={@is_courting = false}/>
  }
}

view SuitorDialog(who: Sitter, hope: Hope?, on.close) {
  live candidates = suitors(reading.tale.seed, reading.book, reading.plan, who.id)

  fn choose(suitor: Stranger?) {
    if suitor is some(it) {
      reading.hope_for(who.id, :partner(it))
    } else {
      reading.give_up_hope(who.id)
    }

    on.close()
  }

  <dialog.Dialog class="chooser" aria-label="A partner for {who.name()}" on.close={on.close()}>
    <header>
      <h2>"Who will {who.name()} settle down with?"</h2>
      <button class="ghost" on.click={on.close()}>"Close"</button>
    </header>
    <p class="aside">
      "A woman of up to 42 and a man can have a baby, who takes each bone from one of them. Anyone from 21 to 50 can adopt."
    </p>
    <div class="cards">
      for i, suitor in @candidates key i {
        guest = as_partner(who, suitor)
        <button
          class="plain suitor"
          aria-pressed={hope == Hope.partner(suitor)}
          on.click={choose(suitor)}
        >
          <Cameo who={guest} crop={:bust}/>
          <strong><NameAndAge who={guest}/></strong>
          <span class="tone tone-{guest.portrait.expression.name}">{suitor.pursuit.label}</span>
          for bone in Bone.all { <span class="aside">{suitor.bones.describe(bone)}</span> }
        </button>
      }
    </div>
    if hope is some(:partner(_)) {
      <footer><button on.click={choose(none)}>"Stay single"</button></footer>
    }
  </dialog.Dialog>
}

// The suitor as they look in the year of the open page. They have no id until they join the family,
// so they borrow one.
fn as_partner(who: Sitter, suitor: Stranger) -> Sitter {
  stay = Stay { person: who.id, home: who.portrait.home, pursuit: suitor.pursuit }
  Sitter {
    id: who.id,
    person: Person {
      id: who.id,
      profile: suitor.profile,
      bones: suitor.bones,
      origin: :arrived(:partner_of(who.id)),
    },
    portrait: portray_adult(none, stay, who.year() - suitor.profile.born).portrait,
    pursuit: suitor.pursuit,
  }
}
