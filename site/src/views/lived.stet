// What stands in place of the plan on an earlier page: the choices that were made there.
import ../drawing/sitter { sitters_on }
import ../reading
import ../rules/page { Home, year_of }

pub view AlreadyLived(number: Size) {
  // Another tab can replace the album with a shorter one while this is drawn.
  live later = sitters_on(reading.book, min(number + 1, reading.latest))

  <div class="sheet">
    <h2>"{year_of(number)} to {year_of(number + 1)}"</h2>
    <p class="aside">"These years are already lived, and their photographs will never change."</p>
    for home in Home.all {
      household = @later.filter(it => it.portrait.home == home)
      if household.is_empty() { continue }
      <h3 class="ruled">{home.label}</h3>
      <ul id="lived-{home.name}">
        for who in household {
          worn = who.portrait.expression
          <li>
            <strong>{who.name()}</strong>
            " was {who.pursuit?.label else "growing up"} with a "
            <span class="tone tone-{worn.name}">{worn.label}</span>
          </li>
        }
      </ul>
    }
  </div>
  <footer class="sheet-footer">
    <button class="primary" on.click={reading.open(reading.latest)}>
      "Return to {year_of(reading.latest)}"
    </button>
  </footer>
}
