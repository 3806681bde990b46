import ../rules/feature { Feature }
import ../rules/person { Id }
import ../rules/samples { anton, clara, conductors_album, ilse, mina }
import ./sitter { sitter_on }

fn marks_of(id: Id, number: Int, shown: Feature) -> List<Mark> {
  who = sitter_on(conductors_album(), number, id) else panic("they aren't on that page")
  face(who).filter(mark => mark.feature == shown)
}

test "a grown daughter is drawn with her father's nose and her mother's jaw" {
  expect marks_of(clara, 4, :bone(:nose)) == marks_of(anton, 4, :bone(:nose))
  expect marks_of(clara, 4, :bone(:nose)) != marks_of(ilse, 4, :bone(:nose))
  expect marks_of(clara, 4, :bone(:jaw)) == marks_of(ilse, 4, :bone(:jaw))
  expect marks_of(clara, 4, :bone(:jaw)) != marks_of(anton, 4, :bone(:jaw))
}

test "creases multiply and darken as an expression is repeated" {
  (young, aged) = (marks_of(anton, 0, :habit(:grimace)), marks_of(anton, 8, :habit(:grimace)))

  // The last mark of each is the mouth.
  expect young.size == 2 + 1 and aged.size == 4 + 1
  expect aged[0].opacity > young[0].opacity and aged[0].width > young[0].width
}

test "lines stay after their expression has gone, and there are none for one never worn" {
  expect marks_of(clara, 8, :habit(:grin)).size == 2
  expect marks_of(anton, 8, :habit(:grin)).is_empty()
}

test "a child has the expression but no creases" {
  expect marks_of(mina, 6, :habit(:grimace)).size == 1
}
