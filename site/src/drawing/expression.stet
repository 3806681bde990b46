// What each expression does to the eyes, the brows and the mouth.
import ../rules/habits { Expression }
import ./color { ink, ivory, rgb }
import ./marks { Mark, at, between, circle, line, oval, shape, wash }
import ./sitter { Sitter }
import ./skull { brow }

// How far a brow's ends are lowered, and how far the lids are open.
data EyePose { inner: F64, outer: F64, upper: F64, lower: F64 }

table eye_pose(worn: Expression, is_right: Bool) -> EyePose {
  :grin    | _     => EyePose { inner: -2.0, outer: -1.0, upper: 12.0, lower: 2.0 }
  :smirk   | false => EyePose { inner: 3.0, outer: 3.0, upper: 5.0, lower: 6.0 }
  :smirk   | true  => EyePose { inner: -3.0, outer: -7.0, upper: 8.0, lower: 6.0 }
  :frown   | _     => EyePose { inner: 7.0, outer: -1.0, upper: 7.0, lower: 8.0 }
  :grimace | false => EyePose { inner: -5.0, outer: 1.0, upper: 11.0, lower: 5.0 }
  :grimace | true  => EyePose { inner: 6.0, outer: 2.0, upper: 4.0, lower: -4.0 }
  :squint  | _     => EyePose { inner: 4.0, outer: 5.0, upper: 4.5, lower: 1.0 }
  :wonder  | _     => EyePose { inner: -6.0, outer: -3.0, upper: 15.0, lower: 12.0 }
}

pub fn eyes(who: Sitter) -> List<Mark> {
  worn = who.portrait.expression
  eye(who, eye_pose(worn, true)) + eye(who, eye_pose(worn, false)).map(it => it.mirrored())
}

fn eye(who: Sitter, pose: EyePose) -> List<Mark> {
  lid = "M -8 0 Q {at((0.0, -pose.upper))} 8 0"
  middle = (pose.lower - pose.upper) / 4.0
  pupil = min(3.7, (pose.upper + pose.lower) / 4.0)
  parts = [
    Mark { ..shape("{lid} Q {at((0.0, pose.lower))} -8 0", ivory), width: 0.8 },
    wash(oval(0.0, middle, 3.6, pupil), ink),
    wash(circle(0.0, middle - pupil / 3.0, pupil / 3.8), ivory),
    line(if who.is_female() { "{lid} l 2.5 -2" } else { lid }, width: 1.9),
  ]

  parts.map(it => it.placed(19.5, 0.0, scale: between(1.2, 1.0, who.growth())))
    + [brow(who, pose.inner, pose.outer)]
}

pub fn mouth(who: Sitter) -> List<Mark> {
  worn = who.portrait.expression
  lips = who.skin().mixed(rgb(0xa82c34), if who.is_female() { 0.55 } else { 0.3 })
  throat = rgb(0x5a1f1f)
  var parts: List<Mark> = match worn {
    :grin => [
      wash(mouth_path(worn), throat),
      wash("M -16 -3.5 Q 0 0 16 -3.5 L 13 3 Q 0 7 -13 3 Z", ivory),
    ]
    :smirk => [wash("M -10 2 Q 0 -2 14 -3 Q 6 12 -10 2 Z", lips)]
    :frown => [wash("M -12 4 Q 0 -9 12 4 Q 0 6 -12 4 Z", lips)]
    :grimace => [
      wash(mouth_path(worn), ivory),
      line("M -17 3 Q 0 0 18 0 M -9 -2 V 7 M -2 -2 V 5 M 5 -3 V 5 M 12 -5 V 6", width: 0.7),
    ]
    :squint => [wash("M -11 1 Q 0 -5 11 1 Q 0 7 -11 1 Z", lips)]
    :wonder => [wash(oval(0.0, 3.0, 7.5, 8.5), lips), wash(mouth_path(worn), throat)]
  }

  parts.push(line(mouth_path(worn), width: 1.7).showing(:habit(worn)))
  parts.map(
    it => it.placed(
      0.0,
      between(29.0, 39.0, who.growth() * who.growth()),
      scale: between(0.75, 1.0, who.growth()),
    )
  )
}

table mouth_path(worn: Expression) -> Str {
  :grin    => "M -17 -4 Q 0 0 17 -4 Q 12 11 0 11 Q -12 11 -17 -4 Z"
  :smirk   => "M -11 2 Q 5 5 16 -5"
  :frown   => "M -13 5 Q 0 -5 13 5"
  :grimace => "M -17 1 Q -15 -3 -6 -2 Q 5 -2 13 -6 Q 19 -5 18 5 Q 16 8 8 6 Q 0 4 -9 7 Q -18 10 -17 1 Z"
  :squint  => "M -13 0 Q -6 2 0 1 Q 6 2 13 0"
  :wonder  => "M -5 3 A 5 6 0 1 0 5 3 A 5 6 0 1 0 -5 3 Z"
}
