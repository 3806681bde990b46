test "lines add up by expression, and the deepest is listed first" {
  lines = Lines().deepened(:grin, 5).deepened(:squint, 5).deepened(:squint, 10)
  expect lines.years_of(:squint) == 15 and lines.years_of(:frown) == 0
  expect lines.marks() == [:squint, :grin]
}

test "a tie goes to the expression that's already worn, or else to the first" {
  lines = Lines().deepened(:smirk, 5).deepened(:wonder, 5)
  expect strongest(:wonder, it => lines.years_of(it)) == :wonder
  expect strongest(:frown, it => lines.years_of(it)) == :smirk
}

test "there are two ways to earn each expression" {
  expression = each(Expression.all)
  expect Pursuit.all.count(pursuit => pursuit.expression == expression) == 2
}
