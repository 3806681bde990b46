import colors
import ../drawing/color { Color, Film }
import ../drawing/marks { Mark }
import ../rules/feature { Feature }

// Paints marks inside an <svg>. Those that show `lit` are picked out in red.
pub view Marks(marks: [Mark], film: Film, lit: Feature? = none) {
  for i, mark in marks key i {
    <path
      d={mark.path}
      fill={paint(film, mark.fill)}
      stroke={paint(film, mark.stroke)}
      stroke-width={mark.width.to_fixed(2)}
      opacity={mark.opacity.to_fixed(2)}
      transform={mark.transform}
      data-feature={mark.feature?.word()}
      class.lit={lit is not none and mark.feature == lit}
    />
  }
}

fn paint(film: Film, tint: Color?) -> colors.Color {
  if tint is some(it) { film.develop(it) } else { colors.rgb(0, 0, 0).with_alpha(0) }
}
