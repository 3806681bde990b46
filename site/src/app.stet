import ./drawing/color { Film }
import ./drawing/figure { figure }
import ./drawing/sitter { sitters_on }
import ./story/story { Story }
import ./views/picture { Marks }

var tale = Story(11)

view Page() {
  <main>
    <h1>"The Family Face"</h1>
    for who in sitters_on(@tale.album, 6) {
      <svg viewBox="-80 -110 160 280" width="150" role="img" aria-label={who.name()}>
        <Marks marks={figure(who)} film={Film.of_year(who.year())}/>
      </svg>
    }
  </main>
}
