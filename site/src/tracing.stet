// Whether the family tree is open, and what's being followed through it.
import ./reading

pub var is_open = false

// This is all that the tree is drawn from, so it can show nothing from a later page.
pub live book = reading.book.as_of(reading.number)

pub fn open() {
  @is_open = true
  Window.focus("tree")
}

pub fn close() {
  @is_open = false
  Window.focus("tree-button")
}
