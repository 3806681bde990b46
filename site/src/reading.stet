// The story that's being told, and the page at which its album lies open.
import storage
import widgets/toasts
import ./rules/habits { Pursuit }
import ./rules/page { Home }
import ./rules/person { Id }
import ./story/finds { Sighting }
import ./story/outlook { outlook }
import ./story/plan { Hope, Objection }
import ./story/saves { read_saved }
import ./story/story { Change, Story }

// Everyone's first album is of the same family. Later ones are drawn at random.
const first_seed = 22

live saved = storage.slot("story", Story(first_seed), from_text: read_saved)

pub live tale = @saved.value
pub live was_unreadable = @saved.is_unreadable
pub live book = @tale.album
pub live plan = @tale.plan
pub live future = outlook(@tale)
pub live latest: Size = @book.pages.size - 1

// This is none while the album is open at its latest page.
var earlier_page: Size? = none
pub live number: Size = min(@earlier_page else @latest, @latest)

// What someone is called on the open page.
pub fn name(id: Id) -> Text { @book.name_on(@number, id) }

// What the planner calls them.
pub fn planned_name(id: Id) -> Text { @plan.name(@book, id) }

pub fn open(wanted: Size) {
  @earlier_page = if wanted < @latest { wanted } else { none }
}

pub fn leaf(pages: Int) { open(max(0, @number + pages)) }

// Every change to the story goes through here, as the claims in app.stet require. A handler only
// gets to name a change, so it has no way to put in another album.
fn apply(change: Change) {
  seen = @tale.stage()
  was_behind = @saved.change(it => {
    newest = it.stage()
    it.apply(change, seen)
    newest != seen
  })

  // A find comes of following a feature, which isn't a choice.
  if was_behind and change is not :record(_) {
    toasts.show(
      "The album had moved on in another tab, so that choice wasn’t made.",
      kind: :warning,
    )
  }
}

pub fn move(id: Id, home: Home) { apply(:move(id, home)) }

pub fn take_up(id: Id, pursuit: Pursuit) { apply(:take_up(id, pursuit)) }

// Returns why the name was refused, if it was.
pub fn rename(id: Id, typed: Str) -> Objection? {
  if @plan.objection(@book, id, typed) is some(objection) { return objection }
  seen = @tale.stage()
  apply(:rename(id, typed))

  // That caught up with any other tab, which may have given the name to someone else.
  if @tale.stage() == seen { @plan.objection(@book, id, typed) } else { none }
}

pub fn hope_for(id: Id, hope: Hope) { apply(:hope_for(id, hope)) }

pub fn give_up_hope(id: Id) { apply(:give_up_hope(id)) }

// Returns the sightings that were kept, as the first of their finds.
pub fn record(sightings: [Sighting]) -> List<Sighting> {
  firsts = sightings.filter(it => not @tale.has_found(it.find))
  if not firsts.is_empty() { apply(:record(firsts)) }
  firsts.filter(it => @tale.found.has(it))
}

// This can't be undone. views/turn_bar.stet decides which presses lead here.
pub fn turn_page() {
  apply(:turn_page)
  @earlier_page = none
  Window.scroll_into_view("page-top")
}

pub fn start_new_album() {
  @saved.set(Story(u32(Random.below(1_000_000_000))))
  @earlier_page = none
}
