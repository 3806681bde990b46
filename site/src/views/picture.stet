import colors
import ../drawing/color { Color, Film }
import ../drawing/figure { figure }
import ../drawing/marks { Mark }
import ../drawing/sitter { Sitter }
import ../rules/feature { Feature }

// Paints marks inside an <svg>. Those that show `lit` are picked out in red.
pub view Marks(marks: [Mark], film: Film, lit: Feature? = none) {
  for i, mark in marks key i {
    <path
      d={mark.path}
      fill={paint(film, mark.fill)}
      stroke={paint(film, mark.stroke)}
      stroke-width={mark.width.to_fixed(2)}
      opacity={mark.opacity.to_fixed(2)}
      transform={mark.transform}
      data-feature={mark.feature?.word()}
      class.lit={lit is not none and mark.feature == lit}
    />
  }
}

pub table Crop | view_box: Str {
  face         | "-64 -80 128 160"
  bust         | "-92 -114 184 276"
}

// One person, cut out of their photograph. Whatever shows it has to name them too.
pub view Cameo(who: Sitter, crop: Crop = :face, lit: Feature? = none) {
  <svg class="cameo cameo-{crop.name}" viewBox={crop.view_box} aria-hidden="true">
    <Marks marks={figure(who)} film={Film.of_year(who.year())} lit={lit}/>
  </svg>
}

fn paint(film: Film, tint: Color?) -> colors.Color {
  if tint is some(it) { film.develop(it) } else { colors.rgb(0, 0, 0).with_alpha(0) }
}
