import icons { Icon }
import widgets/dialog
import widgets/tabs
import widgets/toasts
import ./looking { Notes }
import ./reading
import ./story/names/lists { surname }
import ./tracing
import ./views/closer { Closer }
import ./views/collection { Collection }
import ./views/family_tree { FamilyTree }
import ./views/photo_page { PhotoPage }
import ./views/planner { NextYears }
import ./views/turn_bar { TurningLeaf, remember_release }
import ./views/years { Years }

// The album is only ever added to, unless the reader has agreed to start another.
claim never uses Storage.set except [reading.apply, reading.start_new_album]
claim before reading.start_new_album() { dialog.confirm returned true }

fn start_over() {
  is_sure = await dialog.confirm(
    "Start another album?",
    detail: "You’ll meet a new family, and this one’s photographs will be gone.",
    accept: "Start again",
    decline: "Keep this one",
    is_destructive: true,
  )
  if not is_sure { return }
  reading.start_new_album()
  looking.show(:plan)
}

view Page() {
  // The turn button is told of each press, so that it can ignore a second one that's meant for the
  // same thing.
  <div class="desk light" on.pointerup={remember_release(event)}>
    <header class="masthead">
      <h1>"The Family Face"</h1>
      <p>
        "The {surname(reading.tale.seed)} album. Bones are inherited, but expressions are caught at home."
      </p>
      <button
        id="tree-button"
        class="plain"
        aria-expanded={tracing.is_open}
        on.click={if tracing.is_open { tracing.close() } else { tracing.open() }}
      >
        <Icon name={icons.network}/> "Family tree"
      </button>
      <button class="plain" on.click={await start_over()}>"Start another album"</button>
    </header>
    if reading.was_unreadable {
      <p class="alert warning" role="alert">
        "The saved album couldn’t be read, so this is a fresh one."
      </p>
    }
    <Years/>
    <main class="book">
      if tracing.is_open {
        <FamilyTree/>
      } else {
        <section class="leaf photos" aria-label="Photographs" key={reading.number}>
          <PhotoPage number={reading.number}/>
        </section>
        <section class="leaf notes" aria-label="Notes"><NotesPage/></section>
        <TurningLeaf/>
      }
    </main>
    <dialog.ConfirmDialog/>
    <toasts.ToastList/>
  </div>
}

view NotesPage() {
  live is_at_end = reading.tale.is_over() and reading.number == reading.latest

  <tabs.Tabs
    id="notes"
    aria-label="Notes"
    items={Notes.all}
    selected={looking.notes}
    on.select={looking.show(value)}
  >
    view label(it) {
      if it == :plan and @is_at_end { "The end" } else { {it.label} }
    }
  </tabs.Tabs>
  <tabs.Panel id="notes">
    match looking.notes {
      :plan => <NextYears/>
      :closer => <Closer/>
      :finds => <Collection/>
    }
  </tabs.Panel>
}
