test "seventy women born in one year all get different names" (seed: u32) {
  var dice = random.new(seed), taken = List<Text>()
  for _ in 0..70 {
    taken.push(stranger(edit dice, :female, 2020, taken).profile.name)
  }

  expect Set.of(taken).size == 70
}

test "a baby's coloring comes from their birth parents" (
  seed: u32,
  mother: Person,
  father: Person,
) {
  var dice = random.new(seed)
  (child, birth) = baby(edit dice, mother, father, 1900, [])
  (hers, his) = (mother.profile, father.profile)
  expect min(hers.skin, his.skin) <= child.skin <= max(hers.skin, his.skin)
  expect child.hair == hers.hair or child.hair == his.hair
  expect birth.mother == mother.id and birth.father == father.id
}

test "a name is passed over whatever its capitals, and nothing else about a stranger changes" (
  seed: u32,
) {
  var dice = random.new(seed), same_dice = random.new(seed)
  first = stranger(edit dice, :male, 1924, [])
  second = stranger(edit same_dice, :male, 1924, [first.profile.name.upper_ascii()])
  expect second.profile.name != first.profile.name and second.is_same_but_for_name(first)
  expect dice.below(1000) == same_dice.below(1000)
}

test "once the list is used up, newcomers still get names of their own, of at most 12 letters" {
  sex = each(Sex.all)
  var dice = random.new(1), taken = List<Text>()
  for _ in 0..600 {
    taken.push(stranger(edit dice, sex, 1924, taken).profile.name.lower_ascii())
  }

  expect Set.of(taken).size == 600 and taken.all(it => it.size <= 12)
}
