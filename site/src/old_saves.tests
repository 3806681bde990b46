// Albums that the page really saved, and that today's code can't make again. The first two are the
// Amorys in 1930, from when a child's years all counted toward their latest expression.
import json
import test_tabs { BrowserTab, css, role }
import ./steps {
  captions, follow_forward, lit_in_tree, look_at, marks_on, notes, open_save, open_year, reached,
  rename, stored_save, thread, turn_to, worn_in,
}
import ./story/saves { read_saved }

with test_tabs

// Bea has been at the hill farm since 1920 with Mina, who boxes.
const bea_with_mina: Str = embed "old_saves/bea_with_mina.json"

// Bea has been at the hill farm since 1925 with Leopold. There's one find, and Julius is to sail.
const bea_with_leopold: Str = embed "old_saves/bea_with_leopold.json"

// In 1925, Bea is "Rosa" and U+200B, and Mina is U+200B alone. Felix is to be U+3164.
const unseen_names: Str = embed "old_saves/unseen_names.json"

// Opens a save that has to be read without complaint, and be at this year.
fn expect_opens(saved: Str, year: Int = 1930) -> BrowserTab {
  tab = open_save(saved)
  expect tab.texts(role(:alert)) == [] and open_year(tab) == year
  tab
}

test "an old save is read with nothing changed" {
  saved = each(bea_with_mina, bea_with_leopold)
  expect json.encode(read_saved(saved)) == saved.trim()
}

test "an old save opens with its plan and its finds" {
  tab = expect_opens(bea_with_leopold)
  expect tab.is_visible("Julius: sailing")
  tab.click("Things to find")
  expect tab.is_visible("See it again on Mabel, in 1920")
}

test "an old save keeps its lines, and has today's trails, after a new page and a reload" {
  set_time_limit(2m)
  tab = expect_opens(bea_with_mina)
  turn_to(tab, 1935)
  if each(false, true) { tab.reload() }
  expect tab.texts(role(:alert)) == []

  look_at(tab, "Bea, 18")
  expect worn_in(tab) == ["grimace, 15 years"] and marks_on(tab, "Bea", "smirk") == 0
  tab.click("grimace, 15 years")
  expect thread(tab) == [
    "Bea at 18, in 1935. Copied it from Mina, growing up at the hill farm.",
    "Mina at 38, in 1935. Copied it from Leopold, growing up at Linden Street.",
    "Leopold at 50, in 1905. Copied it from nobody in this album.",
    "Leopold at 35, in 1890. It began here, with years of conducting.",
  ]

  tab.click("1930")
  expect worn_in(tab) == ["grimace, 13 years"]
  tab.click("1920")
  look_at(tab, "Mina, 23")
  expect worn_in(tab) == ["look of wonder, 20 years"]
  expect ["wonder", "grimace", "grin"].map(it => marks_on(tab, "Mina", it)) == [3, 0, 0]
}

test "a new page adds to an old save's lines by today's rule" {
  tab = expect_opens(bea_with_leopold)
  turn_to(tab, 1935)
  look_at(tab, "Bea, 18")
  expect worn_in(tab) == ["smirk, 13 years", "grimace, 2 years"]
}

test "someone in an old save can be renamed" {
  tab = expect_opens(bea_with_mina)
  rename(tab, "Bea", "Beatrice")
  turn_to(tab, 1935)
  tab.reload()
  expect tab.is_visible("Bea now goes by Beatrice.") and tab.texts(role(:alert)) == []
  look_at(tab, "Beatrice, 18")
  expect worn_in(tab) == ["grimace, 15 years"]
}

test "an old save reads back after every turn to its end" {
  var tale = read_saved(each(bea_with_mina, bea_with_leopold)) else panic("it opens")
  while not tale.is_over() {
    tale.turn_page()
    expect read_saved(json.encode(tale)) == tale
  }
}

test "an old save has a tree, in which old-style lines don't show a dropped expression" {
  tab = expect_opens(bea_with_mina)
  tab.click("Family tree")
  expect tab.count(css(".member")) == 10
  tab.click("1920")
  follow_forward(tab, "Mina", "wonder")
  expect reached(tab) == ["Bertha’s look of wonder has reached 1 other.", "Mina, from Bertha"]
  follow_forward(tab, "Leopold", "grimace")
  expect not lit_in_tree(tab).contains("Mina") and lit_in_tree(tab).contains("Leopold")
  expect stored_save(tab) == bea_with_mina
}

test "an old page keeps names that would now be refused, but a plan doesn't add one" {
  set_time_limit(2m)
  tab = expect_opens(unseen_names, year: 1925)
  words: List<Text> = [
    "\u{200b}, 28",
    "Leopold, 70",
    "Bertha, 63",
    "Rosa\u{200b}, 8",
    "Mabel, 38",
    "Felix, 37",
    "Desmond, 1",
    "Ernest, 3",
    "Rosa, 34",
    "Julius, 32",
    "Mina now goes by \u{200b}.",
    "Bea now goes by Rosa\u{200b}.",
    "Mabel and Felix adopted baby Desmond in 1924.",
    "Ernest was born to Rosa and Julius in 1922.",
    "Leopold started taking it easy.",
  ]
  expect captions(tab) + notes(tab) == words

  rename(tab, "Rosa\u{200b}", "Bea")
  rename(tab, "\u{200b}", "Mina")
  turn_to(tab, 1930)
  for it in ["Bea, 13", "Mina, 33", "Felix, 42"] { expect captions(tab).has(it) }
  tab.reload()
  tab.click("1925")
  expect captions(tab) + notes(tab) == words
}
