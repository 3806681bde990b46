import ../drawing/color { Film }
import ../drawing/figure { figure }
import ../drawing/marks { Mark }
import ../drawing/sitter { Sitter }
import ../reading
import ../rules/feature { Feature }
import ../story/calendar { is_reunion }
import ./picture { Marks }

// A figure inside an <svg>, which can be touched. At a reunion, so can each of its features. The
// keyboard reaches the same things by the names and the buttons beside the picture.
pub view Touchable(who: Sitter, lit: Feature?, is_faded: Bool = false, on.touch: Feature) {
  live drawn = figure(who)

  <g class="figure" role="presentation" on.click={on.touch(Feature.habit(who.portrait.expression))}>
    if is_faded {
      <Marks marks={@drawn.map(it => it.faded())} film={Film.of_year(who.year())}/>
    } else {
      <Marks marks={@drawn} film={Film.of_year(who.year())} lit={lit}/>
    }
  </g>
  if is_reunion(reading.number) {
    // A line is too thin to hit, so each has a wider, clear one over it.
    <Targets marks={@drawn} lit={lit} on.touch={on.touch(value)}/>

    // Those overlap, so a touch that's right on a line is taken by a narrow one above them all.
    <Targets marks={@drawn} lit={lit} is_narrow={true} on.touch={on.touch(value)}/>
  }
}

view Targets(marks: [Mark], lit: Feature?, is_narrow: Bool = false, on.touch: Feature) {
  for i, mark in marks key i {
    shown = mark.feature else continue
    <path
      class="target"
      role="presentation"
      class.narrow={is_narrow}
      class.solid={shown is :bone(:nose | :brows)}
      class.followed={lit == shown}
      d={mark.path}
      transform={mark.transform}
      data-touch={shown.word()}
      on.click={on.touch(shown)}
    />
  }
}
