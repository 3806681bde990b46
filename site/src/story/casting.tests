test "seventy women born in one year all get different names" (seed: u32) {
  var dice = random.new(seed), taken = List<Text>()
  for _ in 0..70 {
    taken.push(stranger(edit dice, :female, 2020, taken).profile.name)
  }

  expect Set.of(taken).size == 70
}

test "a baby's coloring comes from their birth parents" (
  seed: u32,
  mother: Person,
  father: Person,
) {
  var dice = random.new(seed)
  (child, birth) = baby(edit dice, mother, father, 1900, [])
  (hers, his) = (mother.profile, father.profile)
  expect min(hers.skin, his.skin) <= child.skin <= max(hers.skin, his.skin)
  expect child.hair == hers.hair or child.hair == his.hair
  expect birth.mother == mother.id and birth.father == father.id
}
