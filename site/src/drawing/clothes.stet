// The neck and the body, dressed for the year.
import ./color { Color, ink, ivory, rgb }
import ./marks { Mark, both_sides, circle, line, oval, shape }
import ./sitter { Sitter }

type Outfit = tails | stripes | smock | high_collar | pearls | suit | wide_collar | sweater

const sober_cloth: [u32; 5] = [0x39435c, 0x5c4436, 0x3f5546, 0x6e2f3a, 0x55525c]

const bright_cloth: [u32; 7] = [
  0xc8553d, 0x2f7f86, 0xe0a93b, 0x5a7d3a, 0x7a4f93, 0x3568b0, 0xd9798c,
]

// The body runs on down past the edge of any photograph.
const torso =
  "M -16 76 C -28 90 -62 86 -68 122 L -76 1100 H 76 L 68 122 C 62 86 28 90 16 76 Q 0 92 -16 76 Z"

fn outfit_of(who: Sitter) -> Outfit {
  if who.pursuit is some(:conducting | :judging) { return :tails }
  if who.pursuit is some(:sailing | :clowning) { return :stripes }
  everyday_outfit(who.portrait.age < 15, who.is_female(), who.year())
}

table everyday_outfit(is_child: Bool, is_female: Bool, year: Int) -> Outfit {
  true  | _     | ..=1964     => :smock
  false | true  | ..=1914     => :high_collar
  false | true  | 1915..=1964 => :pearls
  false | false | ..=1964     => :suit
  false | _     | 1965..=1989 => :wide_collar
  _     | _     | _           => :sweater
}

pub fn body(who: Sitter) -> List<Mark> {
  outfit = outfit_of(who)
  cloth = match outfit {
    :tails => rgb(0x27242a)
    :stripes => ivory
    :suit | :high_collar => rgb(who.favorite(sober_cloth, salt: who.year() / 20))
    else => rgb(who.favorite(bright_cloth, salt: who.year() / 20))
  }

  [
    shape("M -15 30 V 92 H 15 V 30 Z", who.shadow()),
    shape(torso, cloth),
    line("M -48 140 L -50 1100 M 48 140 L 50 1100", width: 1.0),
  ] + trimmings(outfit, cloth, who.shadow())
}

fn trimmings(outfit: Outfit, cloth: Color, skin: Color) -> List<Mark> {
  shirt = shape("M -17 77 Q 0 90 17 77 L 20 88 L 0 150 L -20 88 Z", ivory)
  lapels =
    both_sides(shape("M 17 77 L 35 98 L 26 104 L 31 112 L 0 152 Z", cloth.mixed(ivory, 0.12)))

  match outfit {
    :tails => [shirt] + lapels + [shape("M -14 84 L 14 98 V 84 L -14 98 Z", ivory)]
    :suit => [shirt, shape("M -5 85 H 5 L 3 94 L 6 128 L 0 146 L -6 128 L -3 94 Z", rgb(0x8c2f2b))]
      + lapels
    :stripes => [
      line(
        "M -52 102 H 52 M -63 118 H 63 M -65 134 H 65 M -66 150 H 66 M -66 166 H 66 M -66 182 H 66",
        width: 5.0,
        stroke: rgb(0x35558a),
      ),
    ]
    :smock => both_sides(shape("M 0 85 Q 10 83 17 76 L 32 86 C 30 110 4 108 0 85 Z", ivory))
      + [shape(circle(0.0, 116.0, 3.0), ivory), shape(circle(0.0, 134.0, 3.0), ivory)]
    :high_collar => [
      shape("M -16 66 Q 0 76 16 66 V 78 L 36 89 Q 0 146 -36 89 L -16 78 Z", ivory),
      shape(oval(0.0, 94.0, 5.0, 6.5), rgb(0xb9743f)),
    ]
    :pearls => [shape("M -15 75 L -26 84 Q 0 124 26 84 L 15 75", skin)]
      + List.filled_by(11, i => pearl(F64(i - 5)))
    :wide_collar => both_sides(shape("M 0 94 L 16 74 L 32 86 L 34 120 Z", cloth.mixed(ivory, 0.7)))
      + [line("M 0 94 V 1100", width: 1.0)]
    :sweater => [shape("M -16 76 Q 0 92 16 76 L 23 82 Q 0 104 -23 82 Z", cloth.mixed(ink, 0.25))]
  }
}

// `place` counts from the middle of the necklace.
fn pearl(place: F64) -> Mark {
  Mark {
    ..shape(
      circle(place * 5.6 - place * place * place / 30.0, 122.0 - place * place * 1.25, 3.2),
      ivory,
    ),
    width: 0.7,
  }
}
