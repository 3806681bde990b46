// Haircuts. Every one leaves the forehead and the jaw in view.
import math { tau }
import ./color { ink, ivory }
import ./marks { Mark, at, both_sides, circle, line, shape }
import ./sitter { Sitter }

type Cut =
  | tuft
  | plaits
  | bun
  | bob
  | waves
  | long
  | curls
  | parted
  | slick
  | quiff
  | mane
  | balding

// `behind` is drawn before the body, and `front` after the face.
pub data Hairdo { behind: List<Mark> = [], front: List<Mark> = [] }

fn cut_of(who: Sitter) -> Cut {
  age = who.portrait.age
  if age < 2 { return :tuft }
  if who.is_female() and age < 15 { return who.favorite([Cut.plaits, :bob, :plaits, :curls]) }
  if who.person.origin == :arrived(:founder) { return :mane }
  if not who.is_female() and age >= who.favorite([48, 62, 99], salt: 5) { return :balding }

  // People keep the haircut that was in fashion when they were twenty.
  who.favorite(fashions(who.is_female(), who.person.profile.born + 20))
}

table fashions(is_female: Bool, year: Int) -> [Cut; 3] {
  true  | ..=1914     => [:bun, :bun, :bun]
  true  | 1915..=1959 => [:bob, :waves, :bun]
  true  | _           => [:long, :curls, :bob]
  false | ..=1949     => [:parted, :slick, :parted]
  false | _           => [:parted, :quiff, :curls]
}

const center_parting = "M -42 2 C -54 -48 -28 -72 0 -68 C 28 -72 54 -48 42 2 C 38 -24 30 -42 0 -50 C -30 -42 -38 -24 -42 2 Z"
const side_parting = "M -41 2 C -52 -40 -42 -64 -22 -64 C 10 -82 58 -62 41 2 Q 35 -18 34 -38 Q 6 -42 -22 -51 Q -36 -36 -41 2 Z"
const swept_up = "M -41 6 Q -50 -36 -36 -56 C -40 -88 22 -94 42 -72 L 35 -62 Q 51 -40 41 6 L 34 -38 Q 20 -50 0 -45 Q -20 -50 -34 -38 Z"
const center_strands = "M 0 -51 V -66 M -8 -57 Q -30 -52 -39 -30 M 8 -57 Q 30 -52 39 -30"
const side_strands = "M -22 -52 V -62 M -14 -57 Q 10 -54 32 -46 M -8 -64 Q 14 -66 30 -55"

pub fn hairdo(who: Sitter) -> Hairdo {
  tint = who.hair_color()
  strand = tint.mixed(if tint.red < 100.0 { ivory } else { ink }, 0.25)
  centered = [shape(center_parting, tint), line(center_strands, width: 1.0, stroke: strand)]
  sideways = [shape(side_parting, tint), line(side_strands, width: 1.0, stroke: strand)]

  match cut_of(who) {
    :tuft => Hairdo {
      front: [
        line(
          "M -2 -58 C -14 -74 10 -80 8 -68 M -8 -57 Q -12 -66 -18 -65",
          width: 3.0,
          stroke: tint,
        ),
      ],
    }
    :plaits => Hairdo {
      behind: [58.0, 44.0, 29.0, 14.0].flat_map(
        y => both_sides(shape(circle(42.0 + y / 6.0, y, 11.0 - y / 14.0), tint))
      ),
      front: centered,
    }
    :bun => Hairdo {
      behind: [
        shape(circle(0.0, -76.0, 19.0), tint),
        shape("M -40 6 C -76 -24 -52 -76 0 -74 C 52 -76 76 -24 40 6 Z", tint),
      ],
      front: centered,
    }
    :bob => Hairdo {
      behind: [shape("M -30 44 C -72 50 -62 -72 0 -68 C 62 -72 72 50 30 44 Z", tint)],
      front: sideways,
    }
    :waves => Hairdo { behind: [shape(cloud(-8.0, 54.0, 60.0, 11), tint)], front: sideways }
    :long => Hairdo {
      behind: [shape("M -58 110 C -54 20 -70 -70 0 -68 C 70 -70 54 20 58 110 Z", tint)],
      front: centered,
    }
    :curls => {
      fullness = if who.is_female() { 60.0 } else { 46.0 }
      Hairdo {
        behind: [shape(cloud(fullness - 80.0, fullness, fullness - 4.0, 17), tint)],
        front: [shape(cloud(-58.0, 30.0, 9.0, 10), tint)],
      }
    }
    :parted => Hairdo { front: sideways }
    :slick => Hairdo { front: centered }
    :quiff => Hairdo {
      front: [
        shape(swept_up, tint),
        line("M -22 -53 Q -20 -76 14 -78 M -4 -52 Q 0 -70 28 -71", width: 1.0, stroke: strand),
      ],
    }
    :mane => Hairdo {
      behind: both_sides(
        shape(
          "M 0 -70 Q 22 -90 50 -76 L 43 -68 Q 60 -68 72 -52 L 59 -48 Q 72 -38 73 -20 L 61 -24 Q 68 -8 60 8 L 40 8 Z",
          tint,
        )
      ),
      front: [
        shape(
          "M -41 -4 C -56 -50 -30 -78 0 -70 C 30 -78 56 -50 41 -4 Q 38 -58 14 -52 L 0 -46 L -14 -52 Q -38 -58 -41 -4 Z",
          tint,
        ),
      ],
    }
    :balding => Hairdo { front: both_sides(shape("M 41 2 Q 56 -22 35 -47 Q 34 -20 41 2 Z", tint)) }
  }
}

// An oval with a scalloped edge, whose middle is at height `y`.
fn cloud(y: F64, across: F64, down: F64, curls: Int) -> Text {
  var path = "M {at((0.0, y - down))}"
  for i in 1..=curls {
    angle = F64(i) / F64(curls) * tau
    radius = 2.2 * (across + down) / F64(curls)
    path.add(" A {at((radius, radius))} 0 0 1 {at((across * angle.sin(), y - down * angle.cos()))}")
  }

  path
}
