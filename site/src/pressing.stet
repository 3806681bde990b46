// The reader's last press of a mouse or a finger, by which a second one on that spot is known.

const repeat_ms = 1000.0

// A finger lands up to this many pixels from where it did before.
const wobble = 16.0

var last_release: PointerEvent? = none

pub fn remember(release: PointerEvent) { @last_release = release }

// Whether a click began within a second of a press that was where its control is now. `began` is
// the time stamp of its own press. A click that's made by a key has no count, and is never one.
pub fn is_repeat(click: PointerEvent, began: F64) -> Bool {
  before = @last_release else return false
  if click.click_count == 0 or not (0.0 <= began - before.time_stamp < repeat_ms) { return false }
  (left, top) = (click.client_x - click.x, click.client_y - click.y)
  left - wobble < before.client_x < left + click.width + wobble
    and top - wobble < before.client_y < top + click.height + wobble
}
