import ../rules/person { Birth }
import ../rules/samples { clara, conductors_album, man, mina, profile, sharp, soft, stay }

fn found(book: Album, id: Id, followed: Feature) -> List<Find> {
  sightings(book, book.pages.size - 1, id, followed).map(it => it.find)
}

// A line of bakers, each raised by their mother alone. The youngest is the last person in it.
fn bakers(generations: Int) -> Album {
  var book = Album()
  var mother = book.welcome(profile("First", 1860), sharp, :founder)
  for _ in 1..generations {
    father = book.welcome(man("Father", 1860), soft, :partner_of(mother))
    birth = Birth { mother, father, nose: :mother, jaw: :father, brows: :mother }
    child = book.add_baby(profile("Child", book.next_year() - 1), birth)
    for _ in 0..4 {
      book.add_page([stay(mother, :house, :baking), stay(child, :house, :ease)])
    }

    mother = child
  }

  book
}

fn found_on_youngest(book: Album, followed: Feature) -> List<Find> {
  found(book, book.family.people.size - 1, followed)
}

test "long trails are found at just the length that their hints give" {
  expect found_on_youngest(bakers(2), :habit(:grin)).is_empty()
  expect found_on_youngest(bakers(3), :habit(:grin)) == [:never_met]
  expect found_on_youngest(bakers(4), :habit(:grin)) == [:never_met, :heirloom]
  expect found_on_youngest(bakers(4), :bone(:nose)).is_empty()
  expect found_on_youngest(bakers(5), :bone(:nose)) == [:family_nose]
  expect found_on_youngest(bakers(5), :bone(:brows)).is_empty()
}

test "a sister counts as the village, but a grandfather doesn't" {
  var book = conductors_album()
  expect found(book, mina, :habit(:grimace)) == [:conductors_grimace]
  pip = book.welcome(profile("Pip", 1931), soft, :adopted_by([clara]))
  book.add_page([stay(mina, :farm, :boxing), stay(pip, :farm, :ease)])
  expect found(book, pip, :habit(:grimace)) == [:conductors_grimace, :village, :never_met]
}

test "a face is well used at its fourth expression, counting the grin that Mina dropped" {
  var book = conductors_album()
  expect found(book, mina, :habit(:squint)).is_empty()
  book.add_page([stay(mina, :farm, :judging)])
  expect found(book, mina, :habit(:frown)) == [:well_used]
  expect found(book, mina, :habit(:grin)) == [:well_used]
}
