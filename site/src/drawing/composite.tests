import ../rules/samples { conductors_album }

test "the family face has what most portraits have" {
  // Of 28 portraits, Anton and Clara have 9 each, and Ilse and Mina 5. The grimace is on 12, the
  // grin on 11, the smirk on 4 and the squint on 1.
  nobody = family_face(conductors_album())
  expect nobody.person.bones == Bones { nose: :hawk, jaw: :round, brows: :arched }
  expect nobody.portrait.expression == :grimace
  expect Expression.all.map(it => nobody.portrait.lines.years_of(it)) == [21, 7, 0, 23, 1, 0]
}
