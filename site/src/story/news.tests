import ../rules/samples { anton, clara, conductors_album, mina, stay }
import ../rules/sitting { Stay }
import ./kin { relation }
import ./trail { trail }

// The conductor's album, with a page for each of these names of Clara's.
fn with_clara_as(names: [Text?]) -> Album {
  var book = conductors_album()
  for goes_by in names {
    book.add_page([Stay { ..stay(clara, :flat, :cards), goes_by }, stay(mina, :cottage, :sailing)])
  }

  book
}

test "a page has a note for each name that's new on it" {
  book = with_clara_as([some("Clare"), some("Clare"), some("CLARE"), none])
  expect [9, 10, 11, 12].map(number => news(book, number).join(" "))
    == ["Clara now goes by Clare.", "", "Clare now goes by CLARE.", "CLARE now goes by Clara."]
}

test "each page calls people what they were called then, even in telling of earlier years" {
  book = with_clara_as([some("Clare"), some("Claire")])
  (number, name) = each((8, "Clara"), (9, "Clare"), (10, "Claire"))
  expect book.name_on(number, clara) == name and book.as_of(number).name(clara) == name
  expect book.name_on(number, anton) == "Anton"
  expect relation(book, mina, id => book.name_on(number, id)) == "adopted daughter of {name}"
  expect trail(book, number, mina, :habit(:grin))[0].note
    == "Copied it from {name}, growing up at the attic flat."
}
