import ../rules/samples { conductors_album, mina }

test "a pick is of nobody in another album" {
  picked = Pick(7, mina, none)
  expect picked.person_in(7) == mina and picked.person_in(8) is none
}

test "a picked feature is followed only at a reunion, and from a portrait that has it" {
  portrait = conductors_album().pages[6].portrait(mina) else panic("she's 13 there")
  grimace = Pick(7, mina, Feature.habit(:grimace))
  expect grimace.feature_to_follow(portrait, 6) == Feature.habit(:grimace)
  expect grimace.feature_to_follow(portrait, 7) is none
  expect Pick(7, mina, Feature.habit(:frown)).feature_to_follow(portrait, 6) is none
  expect Pick(7, mina, none).feature_to_follow(portrait, 6) is none
}
