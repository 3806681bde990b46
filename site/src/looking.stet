// Which notes are open on the right-hand page, and whose face is being studied.
import widgets/toasts
import ./drawing/sitter { Sitter, sitter_on }
import ./reading
import ./rules/feature { Feature }
import ./rules/person { Id }
import ./story/finds { sightings }
import ./story/pick { Pick }
import ./story/trail { Step, sharers, trail }
import ./tracing

pub table Notes | label: Str {
  plan          | "Next five years"
  closer        | "Look closer"
  finds         | "Things to find"
}

pub var notes = Notes.plan

// The tree has a pick of its own, and neither changes the other.
var touched: Pick? = none

pub data Following { feature: Feature, steps: List<Step>, sharers: List<Id> }

pub live subject: Sitter? =
  sitter_on(reading.book, reading.number, try @touched?.person_in(reading.tale.seed))

pub live following: Following? = {
  who = try @subject
  followed = try @touched?.feature_to_follow(who.portrait, reading.number)
  Following {
    feature: followed,
    steps: trail(reading.book, reading.number, who.id, followed),
    sharers: sharers(reading.book, reading.number, who.id, followed),
  }
}

pub fn touch(id: Id, wanted: Feature?) {
  @touched = Pick(reading.tale.seed, id, wanted)
  @notes = :closer
  Window.scroll_into_view("close-up")
}

// A trail counts however it came to be shown, by a touch or by turning to a reunion. A tab that was
// behind tries again once it has caught up. No trail is shown while the tree is open.
task keep_finds {
  run while not tracing.is_open
  restart on @following, reading.latest

  who = @subject else return
  followed = @following?.feature else return
  for sighting in reading.record(sightings(reading.book, reading.number, who.id, followed)) {
    toasts.show("Found: {sighting.find.title}. {sighting.find.hint}", kind: :success)
  }
}

pub fn show(wanted: Notes) {
  @notes = wanted
  if wanted != :closer { @touched = none }
}
