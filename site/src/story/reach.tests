import ../rules/bones { Bone }
import ../rules/habits { Expression }
import ../rules/samples { clara, conductors_album, ilse, mina }
import ./playing { Whim, played }
import ./trail { sharers, trail }

// Each person in someone's own trail, once.
fn line_of(book: Album, number: Size, id: Id, followed: Feature) -> List<Id> {
  var line = trail(book, number, id, followed).map(it => it.person)
  line.dedup()
  line
}

test "in any album, forward and back agree on every page" (
  seed: u32,
  whims: [(u8, Whim); 8],
  place: u8,
) {
  set_time_limit(5m)
  book = played(seed, whims).album
  number = book.pages.size - 1 - Int(place) % book.pages.size
  past = book.as_of(number)

  for followed in Bone.all.map(it => Feature.bone(it))
      + Expression.all.map(it => Feature.habit(it)) {
    lines = relatives(past)
      .filter(it => has_feature(it.portrait, followed))
      .map(it => line_of(book, number, it.id, followed))
    line = lines.get(Int(seed) % max(1, lines.size)) else continue
    found = reach(past, line[0], followed)
    kindred = lines.filter(it => it.last() == line.last())
    expect found.first == line.last()
    expect found.handings
      == kindred.filter(it => it.size > 1).map(it => Handing { to: it[0], from: it[1] })
    expect relatives(past).map(it => it.id).filter(id => found.lights(id))
      == kindred.map(it => it[0])

    // No thread hangs from someone who has faded, and the photograph lights the same living faces.
    expect found.handings.all(it => found.lights(it.from))
    expect sharers(book, number, line[0], followed)
      == book.pages[number].portraits().map(it => it.person).filter(id => found.lights(id))
  }
}

test "the words count the others, and agree with what's followed" {
  book = conductors_album()
  expect reach(book, ilse, :habit(:grin)).summary(book) == "Ilse’s grin has reached 2 others."
  expect reach(book, clara, :bone(:brows)).summary(book) == "Ilse’s brows have reached 1 other."
  expect reach(book, mina, :bone(:jaw)).summary(book) == "Mina’s jaw has reached nobody else."
}
