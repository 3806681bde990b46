import ../rules/samples { conductors_album }
import ./sitter { sitters_on }

test "in a group of any size and ages, every face is in the frame and clear of the others" (
  ages: [u8; 18],
) {
  model = sitters_on(conductors_album(), 0)[0]
  var sitters = List<Sitter>()
  for id, age in ages {
    var who = Sitter { ..model, id }
    who.portrait.age = age % 90 + 1
    sitters.push(who)

    group = pose(sitters)
    spots = group.spots()
    expect spots.map(it => it.who.id).sorted() == sitters.map(it => it.id)
    for i, one in spots {
      expect 75.0 <= one.x <= group.width - 75.0 and 110.0 <= one.y <= group.height - 80.0
      expect spots[..i].all(
        other => (one.x - other.x).abs() >= 110.0 or (one.y - other.y).abs() >= 108.0
      )
    }
  }
}
