// One family's album so far, and the plan for its next page.
import json { Json }
import ../rules/album { Album }
import ../rules/page { Home }
import ./opening { opening_pages }
import ./plan { Plan }
import ./suggestions { suggested_plan }
import ./turning { turned }

// That's from 1890 to 2025.
pub const page_count = 28
pub const pages_between_reunions = 3

pub data Story { seed: u32, album: Album, plan: Plan }
Story is Json

pub fn Story.new(seed: u32) -> Story {
  book = opening_pages(seed) catch _ { panic("the opening leaves no child alone") }
  Story { seed, album: book, plan: suggested_plan(seed, book) }
}

pub fn is_reunion(page_number: Int) -> Bool {
  page_number > 0 and page_number % pages_between_reunions == 0
}

pub fn Story.is_over(self) -> Bool { @album.pages.size >= page_count or @plan.choices.is_empty() }

pub fn Story.can_turn(self) -> Bool {
  not @is_over() and not Home.all.any(home => @plan.has_children_alone(@album, home))
}

pub fn Story.turn_page(edit self) {
  claim album.continues(old @album, @album)

  if not @can_turn() { return }
  @album = turned(@seed, @album, @plan)
  @plan = suggested_plan(@seed, @album)
}
