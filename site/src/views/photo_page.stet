// The left-hand page, which has one year's photographs.
import ../drawing/sitter { sitters_on }
import ../reading
import ../rules/page { Home, year_of }
import ../story/calendar { is_reunion }
import ../story/news { news }
import ./photograph { Photograph }

pub view PhotoPage(number: Size) {
  live year = year_of(number)
  live sitters = sitters_on(reading.book, number)

  <header id="page-top">
    <h2>{@year}</h2>
    if is_reunion(number) {
      <p>
        "A reunion under the lindens."
        <strong>"Touch any nose, jaw, brow or crease to follow it back."</strong>
      </p>
    }
  </header>
  <div class="prints">
    if is_reunion(number) {
      <Photograph sitters={@sitters} year={@year}/>
    } else {
      for home in Home.all {
        household = @sitters.filter(it => it.portrait.home == home)
        if not household.is_empty() {
          <Photograph sitters={household} year={@year} home={home}/>
        }
      }
    }
  </div>
  <ul class="news">
    for i, note in news(reading.book, number) key i { <li>{note}</li> }
  </ul>
}
