import json
import ./habits { Expression }
import ./samples { anton, clara, conductors_album, ilse, mina, profile, soft, stay }

fn expressions_of(id: Id) -> List<Expression> {
  conductors_album().pages.filter_map(it => it.portrait(id)?.expression)
}

test "ages follow the pages' years" {
  book = conductors_album()
  expect book.pages[8].year == 1930
  expect book.pages.filter_map(it => it.portrait(mina)?.age) == [3, 8, 13, 18, 23]
}

test "a child copies the parent who is home more, and goes back to that when at ease" {
  expect expressions_of(clara)[..6] == [:grin, :grin, :grin, :grin, :grin, :smirk]
}

test "a child who moves takes up a new expression once they've seen more of it" {
  expect expressions_of(mina) == [:grin, :grimace, :grimace, :grimace, :squint]
}

test "lines count the years, even of an expression that a child dropped" {
  last = conductors_album().pages[8]
  expect last.portrait(anton)?.lines.years_of(:grimace) == 80 - 15
  expect last.portrait(clara)?.lines.years_of(:grin) == 15 + 5
  expect last.portrait(clara)?.lines.years_of(:smirk) == 20
  expect last.portrait(mina)?.lines.marks() == some([:grimace, :squint, :grin])
  expect last.portrait(mina)?.lines.years_of(:grin) == 3
  expect last.portrait(mina)?.lines.years_of(:grimace) == 5 + 5 + 2
}

test "a page is refused if a child is alone, or someone is on it twice or not yet born" {
  var book = conductors_album()
  baby = book.welcome(profile("Pip", 1934), soft, :adopted_by([mina]))
  unborn = book.welcome(profile("Quin", 1935), soft, :adopted_by([mina]))
  at_sea = stay(mina, :cottage, :sailing)

  expect book.add_page([at_sea, stay(baby, :farm, :ease)]) fails Refusal.children_alone(:farm)
  expect book.add_page([at_sea, stay(mina, :farm, :ease)]) fails Refusal.in_two_places(mina)
  expect book.add_page([at_sea, stay(unborn, :cottage, :ease)]) fails Refusal.not_born(unborn)
  expect book.add_page([stay(99, :cottage, :ease)]) fails Refusal.not_born(99)
}

test "a saved album reads back, unless an age or a nose was tampered with" {
  saved = json.encode(conductors_album())
  expect json.try_decode<Album>(saved) == conductors_album()
  expect json.try_decode<Album>(saved.replace(`"age":23`, `"age":24`)) is none
  expect json.try_decode<Album>(saved.replace(`"nose":"father"`, `"nose":"mother"`)) is none
}

test "a saved album is refused if someone is on a page twice" {
  saved = json.encode(conductors_album())

  // The last page has no children, so no other rule is broken by seeing Mina twice.
  sailor = `{"portrait":{"person":3,"age":23,"home":"cottage","expression":"squint",`
    + `"lines":{"years":[3,0,0,12,5,0]}},"pursuit":"sailing"}`
  expect json.try_decode<Album>(saved.replace(sailor, "{sailor},{sailor}")) is none
}

test "someone who has missed a page can't come back with a newcomer's lines" {
  var book = conductors_album()
  expect book.add_page([stay(ilse, :house, :judging)]) fails Refusal.gone(ilse)
}

test "a saved album is refused if lines or a pursuit were tampered with" {
  saved = json.encode(conductors_album())
  for (text, replacement) in [
    (`[3,0,0,12,5,0]`, `[3,0,0,10,5,0]`),  // Mina's grimace fades when she goes to sea.
    (`[3,0,0,5,0,0]`, `[3,0,0,8,0,0]`),    // Her first three years count twice.
    (`[3,0,0,12,`, `[0,0,0,15,`),          // A page in the old style follows one in the new.
    (`"sailing"`, `"baking"`),             // She bakes with a squint.
  ] {
    expect json.try_decode<Album>(saved.replace(text, replacement)) is none
  }
}

test "a saved album is refused, with no panic, if a child's years or age are out of all range" {
  huge = each(Int.min_value(), Int.max_value())
  (text, replacement) =
    each((`[3,0,0,0,0,0]`, "[{huge},0,0,0,0,0]"), (`"age":8,`, "\"age\":{huge},"))
  expect json.try_decode<Album>(json.encode(conductors_album()).replace(text, replacement)) is none
}

test "in a tie a child keeps their expression, or else takes the first in the table" {
  var book = conductors_album()
  pip = book.welcome(profile("Pip", 1930), soft, :adopted_by([mina]))

  // Each of these pursuits leaves six hours a day at home.
  book.add_page([stay(clara, :flat, :satire), stay(mina, :farm, :clocks), stay(pip, :farm, :ease)])
  quin = book.welcome(profile("Quin", 1936), soft, :adopted_by([mina]))
  rex = book.welcome(profile("Rex", 1905), soft, :partner_of(mina))
  book.add_page([
    stay(clara, :flat, :satire),
    stay(pip, :flat, :ease),
    stay(mina, :farm, :clocks),
    stay(rex, :farm, :satire),
    stay(quin, :farm, :ease),
  ])
  expect book.pages[10].children.map(it => it.expression) == [:squint, :smirk]
}
