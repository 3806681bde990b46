// The list of things to find, with a portrait for each that has been found.
import ../drawing/sitter { sitter_on }
import ../looking
import ../reading
import ../story/finds { Find, Sighting }
import ./picture { Cameo }

pub view Collection() {
  <div class="sheet">
    <h2>"{reading.tale.found.size} of {Find.all.size} found"</h2>
    <p class="aside">"Bring these about, and then follow the feature back at a reunion."</p>
    <ul>
      for find in Find.all {
        sighting = reading.tale.found.first_where(it => it.find == find)
        <li data-find={find.name}>
          <Keepsake sighting={sighting}/>
          <div><strong>{find.title}</strong><p class="aside">{find.hint}</p></div>
        </li>
      }
    </ul>
  </div>
}

view Keepsake(sighting: Sighting?) {
  if sighting is some(seen) and sitter_on(reading.book, seen.page, seen.person) is some(who) {
    <button
      class="plain keepsake"
      aria-label="See it again on {who.name()}, in {who.year()}"
      on.click={see_again(seen)}
    >
      <Cameo who={who} lit={seen.feature}/>
    </button>
  } else {
    <span class="keepsake missing" role="img" aria-label="Not found yet">"?"</span>
  }
}

fn see_again(seen: Sighting) {
  reading.open(seen.page)
  looking.touch(seen.person, seen.feature)
}
