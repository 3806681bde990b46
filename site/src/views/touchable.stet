import ../drawing/color { Film }
import ../drawing/figure { figure }
import ../drawing/marks { Mark }
import ../drawing/sitter { Sitter }
import ../looking
import ../reading
import ../rules/feature { Feature }
import ../rules/person { Id }
import ../story/story { is_reunion }
import ./picture { Marks }

// A figure inside an <svg>, which can be touched. At a reunion, so can each of its features. The
// keyboard reaches the same things by the names and the buttons beside the picture.
pub view Touchable(who: Sitter) {
  live drawn = figure(who)
  live shares_it = looking.following?.sharers.has(who.id)

  <g
    class="figure"
    role="presentation"
    on.click={looking.touch(who.id, Feature.habit(who.portrait.expression))}
  >
    if @shares_it == false {
      <Marks marks={@drawn.map(it => it.faded())} film={Film.of_year(who.year())}/>
    } else {
      <Marks marks={@drawn} film={Film.of_year(who.year())} lit={looking.following?.feature}/>
    }
  </g>
  if is_reunion(reading.number) {
    // A line is too thin to hit, so each has a wider, clear one over it.
    <Targets id={who.id} marks={@drawn}/>

    // Those overlap, so a touch that's right on a line is taken by a narrow one above them all.
    <Targets id={who.id} marks={@drawn} is_narrow={true}/>
  }
}

view Targets(id: Id, marks: [Mark], is_narrow: Bool = false) {
  live lit = if looking.following is some(it) and it.sharers.has(id) {
    some(it.feature)
  } else {
    none
  }

  for i, mark in marks key i {
    shown = mark.feature else continue
    <path
      class="target"
      role="presentation"
      class.narrow={is_narrow}
      class.solid={shown is :bone(:nose | :brows)}
      class.followed={@lit == shown}
      d={mark.path}
      transform={mark.transform}
      data-touch={shown.word()}
      on.click={looking.touch(id, shown)}
    />
  }
}
