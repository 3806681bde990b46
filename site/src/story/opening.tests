import ./calendar { is_reunion }
import ./story { Story }

test "every album opens at a reunion of eight, with an adopted grandchild" (seed: u32) {
  book = Story(seed).album
  expect book.pages.size == 7 and is_reunion(6) and book.pages[6].portraits().size == 8
  expect book.pages[6].children.map(it => book.person(it.person).is_adopted()) == [true]
}
