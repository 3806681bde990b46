// The button that turns the page, and all that decides which presses of it do.
//
// A turn can't be undone, so there are two guards, each against its own accident.
//
// 1. A second press that was meant for something else. The button can take the place of what was
//    just pressed, such as "Return to 1920", a dialog or a notice. So a click or a tap is ignored
//    if it begins within a second of one on whatever was in its place. A key never is.
// 2. A double press of the button itself, which the first guard lets by. Any press, even a key's,
//    is ignored while the leaf is in the air. That's a shorter time, so a reader can go on turning.
//
// Every other press turns the page at once.
import icons { Icon }
import ../reading
import ../rules/page { Home, year_of }
import ../story/calendar { reunion_after }

const stray_press_ms = 1000.0

// A finger lands up to this many pixels from where it did before.
const wobble = 16.0

// This is how long both the second guard and the leaf's animation last.
const leaf_ms = 700

var last_release: PointerEvent? = none

// The page calls this for every press that ends off the bar, since any of them may uncover it.
pub fn remember_release(release: PointerEvent) { @last_release = release }

// The first guard. `began` is the time stamp of the click's own press. A click that's made by a key
// has no count.
fn is_stray(click: PointerEvent, began: F64) -> Bool {
  before = @last_release else return false
  if click.click_count == 0 or not (0.0 <= began - before.time_stamp < stray_press_ms) {
    return false
  }

  (left, top) = (click.client_x - click.x, click.client_y - click.y)
  left - wobble < before.client_x < left + click.width + wobble
    and top - wobble < before.client_y < top + click.height + wobble
}

// The second guard.
action turn_leaf() {
  skip if running

  reading.turn_page()
  await sleep(Duration.from_ms(leaf_ms))
}

pub view TurningLeaf() {
  if turn_leaf.running {
    <div class="turning-leaf" style.animation-duration="{leaf_ms}ms"></div>
  }
}

pub view TurnBar() {
  var pressed_at = 0.0
  live unattended =
    Home.all.first_where(home => reading.plan.has_children_alone(reading.book, home))

  // A press on the bar itself uncovers nothing, so its release is kept from `remember_release`.
  <footer
    class="sheet-footer"
    on.pointerdown={@pressed_at = event.time_stamp}
    on.pointerup={event.stop_propagation()}
  >
    <p class="aside">
      if @unattended is some(home) {
        "{home.label} needs an adult."
      } else {
        "The next reunion is in {year_of(reunion_after(reading.latest))}."
      }
    </p>
    <button
      class="primary"
      disabled={not reading.tale.can_turn()}
      on.click={if not is_stray(event, @pressed_at) { turn_leaf() }}
    >
      "Turn to {reading.book.next_year()}" <Icon name={icons.arrow_right}/>
    </button>
  </footer>
}
