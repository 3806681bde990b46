// Expressions, the pursuits that bring them out, and the lines that they leave.
import json { Json }

pub table Expression | label: Str {
  grin               | "grin"
  smirk              | "smirk"
  frown              | "frown"
  grimace            | "grimace"
  squint             | "squint"
  wonder             | "look of wonder"
}

pub type Hours = Int where 1 <= it <= 24

// `hours` is how long each day the children of the house see someone who lives this way. Someone
// at ease has no expression to put on, and wears their deepest habit.
pub table Pursuit | label: Str         | expression: Expression? | hours: Hours {
  ease            | "taking it easy"   | none                    | 8
  baking          | "baking bread"     | :grin                   | 5
  clowning        | "clowning"         | :grin                   | 2
  cards           | "playing cards"    | :smirk                  | 3
  satire          | "writing satire"   | :smirk                  | 6
  judging         | "judging"          | :frown                  | 2
  accounts        | "keeping accounts" | :frown                  | 4
  conducting      | "conducting"       | :grimace                | 3
  boxing          | "boxing"           | :grimace                | 5
  sailing         | "sailing"          | :squint                 | 1
  clocks          | "mending clocks"   | :squint                 | 6
  stars           | "stargazing"       | :wonder                 | 4
  orchids         | "growing orchids"  | :wonder                 | 7
}

// How many years a face has spent in each expression.
pub type Lines { years: [Int; 6] }
pub Lines is Json

pub fn Lines.new() -> Lines { Lines { years: [0; 6] } }

pub fn Lines.years_of(self, expression: Expression) -> Int { @years[Int(expression)] }

pub fn Lines.deepened(self, worn: Expression, years: Int) -> Lines {
  claim every expression: Expression {
    result.years_of(expression)
      == @years_of(expression) + (if expression == worn { years } else { 0 })
  }

  var deeper = copy self
  deeper.years[Int(worn)] += years
  deeper
}

// The expressions that have left a mark, with the deepest first.
pub fn Lines.marks(self) -> List<Expression> {
  Expression.all.filter(it => @years_of(it) > 0).sorted_by(it => -@years_of(it))
}

// The expression with the highest score. A tie goes to `current`, or else to the first in the
// table.
pub fn strongest(current: Expression, score: pure fn(Expression) -> Int) -> Expression {
  claim every other: Expression { score(other) <= score(result) }
  claim result == current or score(result) > score(current)
  claim result == current
    or every other: Expression { Int(other) >= Int(result) or score(other) < score(result) }

  var best = current
  for expression in Expression.all {
    if score(expression) > score(best) { best = expression }
  }

  best
}
