// The lines that an expression leaves. Age alone draws none.
import ../rules/habits { Expression }
import ../rules/page { Portrait, childhood_years }
import ./color { rgb }
import ./marks { Mark, between, line, progress }

// An expression has four creases, and each appears once it has been worn for longer than this.
const years_to_appear = [0, 15, 25, 40]

table crease_paths(worn: Expression) -> [Str; 4] {
  :grin    => [
    "M -16 22 Q -25 29 -22 41 M 17 22 Q 25 29 22 41",
    "M -27 8 Q -20 11 -13 7 M 27 8 Q 20 11 14 7",
    "M -26 23 Q -31 32 -25 43 M 26 23 Q 31 32 25 43",
    "M -21 44 Q -18 51 -12 54 M 21 44 Q 18 51 12 54",
  ]
  :smirk   => [
    "M 17 29 Q 23 31 21 39",
    "M 22 25 Q 29 31 24 42",
    "M 13 -31 Q 22 -37 31 -32",
    "M 22 14 Q 29 14 33 20 M 2 50 Q 9 50 13 46",
  ]
  :frown   => [
    "M -3 -9 Q -2 -18 -5 -26 M 3 -9 Q 2 -18 5 -26",
    "M -15 43 Q -19 47 -17 54 M 15 43 Q 19 47 17 54",
    "M -8 -20 Q -9 -26 -13 -29 M 8 -20 Q 9 -26 13 -29",
    "M 0 -19 V -33 M -7 52 Q 0 47 7 52",
  ]
  :grimace => [
    "M -10 5 L -4 9 M -11 10 L -5 13 M -5 -4 Q -1 -7 4 -5",
    "M -10 19 L -23 32 L -22 45 M 18 18 L 25 29 L 23 44",
    "M -5 -8 Q 0 -11 5 -9 M 15 6 Q 22 4 29 9",
    "M -9 54 L -4 51 L 0 53 L 4 51 L 9 54 M -12 74 L -14 84 M 12 74 L 14 84",
  ]
  :squint  => [
    "M -30 0 L -38 -2 M -30 2 L -37 6 M 30 0 L 38 -2 M 30 2 L 37 6",
    "M -29 -3 L -36 -8 M 29 -3 L 36 -8 M -26 5 Q -20 7 -13 4 M 26 5 Q 20 7 13 4",
    "M -29 5 Q -33 9 -34 14 M 29 5 Q 33 9 34 14",
    "M -28 11 Q -20 16 -13 10 M 28 11 Q 22 15 17 12",
  ]
  :wonder  => [
    "M -24 -31 Q -12 -35 0 -32 Q 12 -35 24 -31",
    "M -22 -36 Q -11 -40 0 -37 Q 11 -40 22 -36",
    "M -16 -41 Q -8 -44 0 -42 Q 8 -44 16 -41",
    "M -9 -28 Q 0 -26 9 -28 M -28 -30 L -33 -26 M 28 -30 L 33 -26",
  ]
}

pub fn creases(portrait: Portrait) -> List<Mark> {
  var drawn = List<Mark>()
  if portrait.age < childhood_years { return drawn }

  for worn in Expression.all {
    for i, path in crease_paths(worn) {
      years = portrait.lines.years_of(worn) - years_to_appear[i]
      if years > 0 {
        drawn.push(crease(path, years, portrait.age).showing(:habit(worn)))
      }
    }
  }

  drawn
}

// A crease never stops deepening, though it slows, and young skin hides some of it.
fn crease(path: Str, years: Int, age: Int) -> Mark {
  depth = F64(years) / F64(years + 10) * between(0.35, 1.0, progress(age, 15, 55))
  Mark {
    ..line(path, width: between(0.7, 1.6, depth), stroke: rgb(0x45200f)),
    opacity: between(0.22, 0.95, depth),
  }
}
