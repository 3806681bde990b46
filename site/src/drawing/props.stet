// The hat or the tool that shows how someone has spent the last five years.
import ../rules/habits { Pursuit }
import ./color { Color, ivory, rgb }
import ./marks { Mark, both_sides, circle, line, oval, shape }

const wood = rgb(0x8a5a2e)
const brass = rgb(0xd9aa45)
const red = rgb(0xb83a30)
const green = rgb(0x3f7a48)

pub fn props(pursuit: Pursuit, skin: Color) -> List<Mark> {
  hand = shape(oval(32.0, 140.0, 12.0, 11.0), skin)
  match pursuit {
    :ease => [
      shape(
        "M -4 122 H 26 Q 26 146 11 146 Q -4 146 -4 122 Z M -12 146 H 32 Q 11 157 -12 146 Z",
        ivory,
      ),
      line("M 6 116 q -4 -5 0 -10 M 15 116 q -4 -5 0 -10", stroke: ivory),
      hand,
    ]
    :baking => [
      shape(
        "M -34 -48 V -70 C -62 -80 -42 -108 -20 -97 C -12 -112 12 -112 20 -97 C 42 -108 62 -80 34 -70 V -48 Q 0 -57 -34 -48 Z",
        ivory,
      ),
      shape(oval(0.0, 136.0, 34.0, 14.0), rgb(0xd39a52)),
      line("M -18 136 l 8 -9 M -4 136 l 8 -10 M 10 136 l 8 -9"),
      hand,
    ]
    :clowning => [
      shape("M -18 -62 L 16 -102 L 28 -56 Q 6 -54 -18 -62 Z", red),
      shape(circle(16.0, -102.0, 6.0), brass),
      shape("M -32 78 L 32 108 Q 38 93 32 78 L -32 108 Q -38 93 -32 78 Z", red),
    ]
    :cards => [
      shape("M 4 112 l 20 -9 l 13 30 l -20 9 Z", ivory),
      shape("M 26 100 l 22 5 l -7 32 l -22 -5 Z", ivory),
      shape("M 36 108 l 4 9 l -7 7 l -4 -9 Z", red),
      hand,
    ]
    :satire => [
      shape("M 30 140 Q 30 94 66 76 Q 66 112 30 140 Z", ivory),
      line("M 24 154 L 60 88"),
      hand,
    ]
    :judging => [
      line("M 28 150 L 46 106", width: 6.0, stroke: wood),
      shape("M 32 90 l 34 14 l -7 17 l -34 -14 Z", wood),
      hand,
    ]
    :accounts => [
      shape("M -14 108 l 48 -4 l 5 62 l -48 4 Z", green),
      shape("M -2 118 l 26 -2 l 1 11 l -26 2 Z", ivory),
      hand,
    ]
    :conducting => [
      line("M 32 138 L 68 66", width: 4.5),
      line("M 32 138 L 68 66", width: 2.5, stroke: ivory),
      hand,
    ]
    :boxing => both_sides(shape("M 24 140 h 26 v 20 h -26 Z", ivory)) + both_sides(
      shape("M 22 144 C 6 134 12 120 19 122 C 16 92 64 94 58 128 Q 56 138 52 144 Z", red)
    )
    :sailing => [
      shape("M -38 -56 C -78 -90 78 -90 38 -56 Z", ivory),
      shape("M -39 -60 Q 0 -68 39 -60 V -45 Q 0 -52 -39 -45 Z", rgb(0x24375c)),
      shape(circle(0.0, -58.0, 4.0), brass),
    ]
    :clocks => [
      shape(circle(8.0, 107.0, 4.0), brass),
      shape(circle(8.0, 128.0, 19.0), brass),
      shape(circle(8.0, 128.0, 14.0), ivory),
      line("M 8 118 V 128 L 15 132"),
      hand,
    ]
    :stars => [
      shape("M 4 148 l 30 -32 l 9 8 l -32 31 Z", brass),
      shape("M 28 118 l 24 -28 l 15 14 l -27 25 Z", wood),
      shape("M 50 88 C 58 80 77 98 69 106 C 61 112 44 96 50 88 Z", rgb(0xcfe6ee)),
      hand,
    ]
    :orchids => [line("M 32 136 Q 34 108 50 96", width: 3.0, stroke: green)]
      + blossom(52.0, 92.0)
      + blossom(30.0, 110.0)
      + [hand]
  }
}

fn blossom(x: F64, y: F64) -> List<Mark> {
  petals = "M 0 0 C -12 -16 12 -16 0 0 C 18 -12 20 12 0 0 C 12 18 -12 18 0 0 C -20 12 -18 -12 0 0 Z"
  [shape(petals, rgb(0xf2b6dc)), shape(circle(0.0, 0.0, 2.5), brass)].map(it => it.placed(x, y))
}
