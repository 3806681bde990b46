import ../rules/samples { profile, soft }
import ../story/playing { Whim, played }
import ../story/tree { relatives }
import ./branches { lay_out }

test "of a parent's bar and a couple's, the one that passes the other's stem ducks under it" {
  var book = Album()
  ada = book.welcome(profile("Ada", 1860), soft, :founder)
  bea = book.welcome(profile("Bea", 1861), soft, :partner_of(ada))
  alone = each(1, 3)
  for i in 0..4 {
    parents: List<Id> = if i < alone { [ada] } else if i == 3 { [bea, ada] } else { [ada, bea] }
    _ = book.welcome(profile("Pip", 1882 + i), soft, :adopted_by(parents))
  }

  paths = ties(book, lay_out(book, [0, 1, 2, 3, 4, 5])).map(it => it.path)
  expect paths[0] == "M 196 33 H 236 M 196 37 H 236"
  if alone == 1 {
    expect paths[1..] == [
      "M 168 110 V 120 H 48 V 152",
      "M 216 37 V 129 H 144 V 152",
      "M 216 37 V 129 H 240 V 152",
      "M 216 37 V 129 H 336 V 152",
    ]
  } else {
    expect paths[3..] == ["M 168 110 V 129 H 240 V 152", "M 216 37 V 120 H 336 V 152"]
  }
}

test "a thread leaves the side of each place that faces the other" {
  places = [
    Place { id: 0, row: 0, x: 48 },
    Place { id: 1, row: 1, x: 48 },
    Place { id: 2, row: 1, x: 348 },
  ]

  expect thread(Album(), places, 0, 1) == "M 62 110 C 70 124 70 136 62 150"
  expect thread(Album(), places, 2, 1) == "M 334 150 C 274 114 122 114 62 150"
  expect thread(Album(), places, 2, 0) == "M 334 150 C 274 114 122 146 62 110"
}

test "a thread crosses a row at the nearest gap that isn't between partners, going down or up" {
  var book = Album()
  for name in ["Ada", "Bea", "Cora"] { _ = book.welcome(profile(name, 1860), soft, :founder) }
  is_couple = each(true, false)
  _ = book.welcome(profile("Dot", 1860), soft, if is_couple { :partner_of(2) } else { :founder })
  places = [
    Place { id: 0, row: 0, x: 84 },
    Place { id: 1, row: 2, x: 84 },
    Place { id: 2, row: 1, x: 48 },
    Place { id: 3, row: 1, x: 144 },
  ]

  x = if is_couple { 0 } else { 96 }
  expect thread(book, places, 0, 1)?.contains(" {x} 150 C {x} 150 {x} 262 {x} 262 C {x} ") == true
  expect thread(book, places, 1, 0)?.contains(" {x} 262 C {x} 262 {x} 150 {x} 150 C {x} ") == true
}

test "in any album, a thread between any two people runs unbroken from one to the other" (
  seed: u32,
  whims: [(u8, Whim); 8],
) {
  set_time_limit(5m)
  book = played(seed, whims).album
  places = lay_out(book, relatives(book).map(it => it.id))
  for start in places {
    for end in places {
      curves = route(book, places, start, end)
      (first, last) = (curves[0].start, curves[curves.size - 1].end)
      expect (first.x - start.x).abs() == 14 and first.y - start.row * 152 is -2 | 110
      expect (last.x - end.x).abs() == 14 and last.y - end.row * 152 is -2 | 110
      for i in 1..curves.size { expect curves[i].start == curves[i - 1].end }
    }
  }
}
