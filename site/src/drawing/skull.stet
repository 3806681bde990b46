// The inherited parts of a face. The origin is between the eyes, and the head is 82 units wide.
import ../rules/bones { Brows, Jaw, Nose }
import ./color { ink }
import ./marks { Mark, Point, between, both_sides, line, outline, outline_part, shape }
import ./sitter { Sitter }

// The right cheek, the corner of the jaw and the corner of the chin.
table jawline(jaw: Jaw) -> [Point; 3] {
  :round   => [(43.0, 20.0), (35.0, 44.0), (14.0, 59.0)]
  :square  => [(41.0, 24.0), (39.0, 53.0), (19.0, 61.0)]
  :pointed => [(38.0, 19.0), (25.0, 46.0), (5.0, 67.0)]
  :lantern => [(36.0, 22.0), (31.0, 54.0), (15.0, 73.0)]
  :cleft   => [(40.0, 22.0), (32.0, 47.0), (11.0, 66.0)]
  :heavy   => [(45.0, 19.0), (44.0, 45.0), (21.0, 64.0)]
}

const babys_jawline: [Point; 3] = [(43.0, 17.0), (36.0, 37.0), (14.0, 48.0)]

pub fn head(who: Sitter) -> List<Mark> {
  // Even a baby shows a little of the jaw to come.
  maturity = between(0.2, 1.0, who.growth() * who.growth())
  var right: List<Point> = [(17.0, -61.0), (37.0, -42.0), (41.0, -8.0)]
  for i, (x, y) in jawline(who.person.bones.jaw) {
    right.push((between(babys_jawline[i].0, x, maturity), between(babys_jawline[i].1, y, maturity)))
  }

  chin = right[right.size - 1].1
  is_cleft = who.person.bones.jaw == :cleft
  left = right.reversed().map(((x, y)) => (-x, y))
  points = right + [(0.0, chin + (if is_cleft { -1.5 } else { 1.5 }))] + left

  var drawn: List<Mark> = [
    shape(outline(points), who.skin()),
    line(outline_part(points, 3, points.size - 4), width: 1.8).showing(:bone(:jaw)),
  ]
  if is_cleft {
    drawn.push(line("M 0 -8 V -2", width: 1.2).placed(0.0, chin))
  }

  drawn
}

pub fn ears(who: Sitter) -> List<Mark> {
  both_sides(shape("M 38 -3 C 47 -12 53 -2 49 9 C 47 17 42 21 35 18", who.skin()))
    + both_sides(line("M 43 1 Q 48 -1 44 10", width: 1.0))
}

table nose_path(kind: Nose) -> Str {
  :button   => "M 2 11 C 9 12 10 22 3 23 C 0 23.5 -3 23 -5 21"
  :hawk     => "M 0 -6 C 9 -2 18 12 15 28 C 11 24 6 24 1 25 C -2 25.5 -5 24 -5 21"
  :straight => "M 1 -7 L 11 21 C 12 25 6 25 -3 25"
  :broad    => "M -6 10 C -8 14 -14 15 -14 21 Q -13 26 -7 24 Q 0 30 7 24 Q 13 26 14 21 C 14 15 8 14 6 10"
  :upturned => "M 1 0 C 2 9 7 13 14 11 C 19 12 15 22 7 23 C 3 24 -1 24 -4 22"
  :bulbous  => "M 2 -3 Q 2 5 7 8 C 19 11 18 28 5 28 Q -1 28 -3 25 C -9 26 -10 19 -5 17"
}

pub fn nose(who: Sitter) -> Mark {
  shape(nose_path(who.person.bones.nose), who.skin().mixed(who.shadow(), 0.45))
    .placed(-1.0, 0.0, scale: between(0.62, 1.0, who.growth()))
    .showing(:bone(:nose))
}

// The right brow's outline, from the nose outward along its top, and then back.
table brow_points(kind: Brows) -> List<Point> {
  :level   => [(9.0, -17.0), (20.0, -17.5), (31.0, -16.5), (31.0, -14.0), (20.0, -14.0), (9.0, -13.5)]
  :arched  => [(9.0, -15.0), (20.0, -23.0), (32.0, -14.0), (20.0, -21.0)]
  :bushy   => [(7.0, -18.0), (13.0, -23.0), (17.0, -21.5), (23.0, -24.0), (27.0, -21.0), (33.0, -21.0), (35.0, -13.0), (21.0, -14.0), (9.0, -12.0)]
  :joined  => [(-1.0, -16.0), (9.0, -18.0), (21.0, -20.0), (33.0, -14.0), (21.0, -15.0), (9.0, -13.5), (-1.0, -13.0)]
  :winged  => [(9.0, -18.0), (26.0, -18.5), (35.0, -25.0), (29.0, -15.0), (10.0, -15.5)]
  :sloping => [(8.0, -21.0), (21.0, -19.0), (34.0, -9.5), (20.0, -14.5), (9.0, -16.5)]
}

// The right brow, with its inner and outer ends lowered by these amounts.
pub fn brow(who: Sitter, inner: F64, outer: F64) -> Mark {
  points = brow_points(who.person.bones.brows)
    .map(((x, y)) => (x, y + between(inner, outer, (x - 8.0) / 24.0)))
  fill = who.hair_color().mixed(ink, 0.3)
  Mark {
    ..shape(outline(points), fill),
    width: 0.7,
    opacity: between(0.5, 1.0, who.growth()),
  }.showing(:bone(:brows))
}
