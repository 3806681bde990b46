// Which notes are open on the right-hand page, and whose face is being studied.
import widgets/toasts
import ./drawing/sitter { Sitter, sitter_on }
import ./reading
import ./rules/feature { Feature }
import ./rules/person { Id }
import ./story/calendar { is_reunion }
import ./story/finds { sightings }
import ./story/trail { Step, has_feature, sharers, trail }
import ./tracing

pub table Notes | label: Str {
  plan          | "Next five years"
  closer        | "Look closer"
  finds         | "Things to find"
}

pub var notes = Notes.plan

// A touch is kept while the pages turn, and applies to any page of that album that it fits.
data Touch { seed: u32, person: Id, feature: Feature? }
var touched: Touch? = none

pub data Following { feature: Feature, steps: List<Step>, sharers: List<Id> }

pub live subject: Sitter? = {
  if @touched is some(it) and it.seed == reading.tale.seed {
    sitter_on(reading.book, reading.number, it.person)
  } else {
    none
  }
}

pub live following = follow(@subject, @touched?.feature)

fn follow(someone: Sitter?, wanted: Feature?) -> Following? {
  (who, followed) = (try someone, try wanted)
  if not is_reunion(reading.number) or not has_feature(who.portrait, followed) { return none }
  Following {
    feature: followed,
    steps: trail(reading.book, reading.number, who.id, followed),
    sharers: sharers(reading.book, reading.number, who.id, followed),
  }
}

pub fn touch(id: Id, wanted: Feature?) {
  @touched = Touch { seed: reading.tale.seed, person: id, feature: wanted }
  @notes = :closer
  Window.scroll_into_view("close-up")
}

// A trail counts however it came to be shown, by a touch or by turning to a reunion. A tab that was
// behind tries again once it has caught up. No trail is shown while the tree is open.
task keep_finds {
  run while not tracing.is_open
  restart on @following, reading.latest

  who = @subject else return
  followed = @following?.feature else return
  for sighting in reading.record(sightings(reading.book, reading.number, who.id, followed)) {
    toasts.show("Found: {sighting.find.title}. {sighting.find.hint}", kind: :success)
  }
}

pub fn show(wanted: Notes) {
  @notes = wanted
  if wanted != :closer { @touched = none }
}
