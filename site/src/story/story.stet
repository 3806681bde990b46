// One family's album so far, and the plan for its next page.
import json { Json }
import ../rules/album { Album }
import ../rules/habits { Pursuit }
import ../rules/page { Home }
import ../rules/person { Id }
import ./calendar { page_count }
import ./finds { Find, Sighting }
import ./names/holders { has_no_namesakes }
import ./names/unseen { tidied }
import ./opening { opening_pages }
import ./plan { Choice, Hope, Plan, changes_only, is_for_the_living }
import ./suggestions { suggested_plan }
import ./turning { turned }

pub type Story {
  pub readonly seed: u32,
  pub readonly album: Album,
  pub plan: Plan,
  pub readonly found: List<Sighting> = [],
}
  // Each find was made on a page of this album.
  claim every it in @found { it.page < @album.pages.size }
  // A story keeps its album, and only ever adds to it.
  claim every method { album.continues(old @album, @album) }

pub Story is Json

// All that a reader can do to a story.
pub type Change =
  | move(Id, Home)
  | take_up(Id, Pursuit)
  | rename(Id, Text)
  | hope_for(Id, Hope)
  | give_up_hope(Id)
  | record(List<Sighting>)
  | turn_page

// Which family a story is about, and how far it has got.
pub type Stage { seed: u32, pages: Size }

pub fn Story.new(seed: u32) -> Story {
  claim is_for_the_living(result.plan, result.album)
  claim has_no_namesakes(result.album, result.plan.choices)

  book = opening_pages(seed) catch _ { panic("the opening leaves no child alone") }
  Story { seed, album: book, plan: suggested_plan(seed, book) }
}

pub fn Story.is_over(self) -> Bool { @album.pages.size >= page_count or @plan.choices.is_empty() }

pub fn Story.can_turn(self) -> Bool {
  not @is_over() and not Home.all.any(home => @plan.has_children_alone(@album, home))
}

pub fn Story.has_found(self, find: Find) -> Bool { @found.any(it => it.find == find) }

pub fn Story.stage(self) -> Stage { Stage { seed: @seed, pages: @album.pages.size } }

// `seen` is the stage that the reader had before them. Another tab may have moved on from it.
pub fn Story.apply(edit self, change: Change, seen: Stage) {
  claim change is :turn_page or identical(@album, old @album)

  // A change that was meant for other years, or for another family, does nothing.
  spec is_current = seen.seed == old @seed and seen.pages == old @album.pages.size
  claim is_current or identical(self, old self)

  // Otherwise a move, a pursuit or a turn takes effect, and no choice changes another person's.
  claim if is_current {
    match change {
      :move(id, home) => changes_only(old @plan, @plan, id)
        and if (old @plan).choice(id) is some(was) { @plan.choice(id) == Choice { ..was, home } }
      :take_up(id, pursuit) => changes_only(old @plan, @plan, id)
        and if (old @plan).choice(id) is some(was) { @plan.choice(id) == Choice { ..was, pursuit } }
      :rename(id, _) | :hope_for(id, _) | :give_up_hope(id) => changes_only(old @plan, @plan, id)
        and if old @plan.headcount() <= 18 { @plan.headcount() <= 18 }
      :record(_) => identical(@plan, old @plan)
      :turn_page => if succeeds and old @can_turn() {
        @album == turned(@seed, old @album, old @plan) and is_for_the_living(@plan, @album)
      }
    }
  }

  // A name that's accepted is theirs, and their choice is otherwise the same.
  claim if is_current and change is :rename(id, typed) {
    if (old @plan).objection(@album, id, typed) is not none {
      identical(@plan, old @plan)
    } else if (old @plan).choice(id) is some(was) {
      @plan.name(@album, id) == tidied(typed)
        and @plan.choice(id) is some(now)
        and now == Choice { ..was, goes_by: now.goes_by }
    }
  }

  // No change gives anyone a name that someone else has or has had.
  claim if succeeds and has_no_namesakes(old @album, old @plan.choices) {
    has_no_namesakes(@album, @plan.choices)
  }

  if seen != @stage() { return }
  match change {
    :move(id, home) => @plan.move(id, home)
    :take_up(id, pursuit) => @plan.take_up(id, pursuit)
    :rename(id, typed) => @plan.rename(@album, id, typed)
    :hope_for(id, hope) => @plan.hope_for(@album, id, hope)
    :give_up_hope(id) => @plan.give_up_hope(id)
    :record(sightings) => @record(sightings)
    :turn_page => @turn_page()
  }
}

// Only the first sighting of each find is kept.
fn Story.record(edit self, sightings: [Sighting]) {
  for it in sightings {
    if it.page >= @album.pages.size { panic("a find is made on a page that the reader has seen") }
    if not @has_found(it.find) { @found.push(it) }
  }
}

pub fn Story.turn_page(edit self) {
  // The page that's added is the one that the plan leads to.
  claim if succeeds and old @can_turn() { @album == turned(@seed, old @album, old @plan) }
  claim old @can_turn() or identical(self, old self)

  // Nobody is left out of the next five years, and nobody who has died is planned for.
  claim if succeeds and old @can_turn() { is_for_the_living(@plan, @album) }

  claim if succeeds and has_no_namesakes(old @album, old @plan.choices) {
    has_no_namesakes(@album, @plan.choices)
  }

  if not @can_turn() { return }
  @album = turned(@seed, @album, @plan)
  @plan = suggested_plan(@seed, @album)
}
