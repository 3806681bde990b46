import json
import test_tabs { BrowserTab, css, open_tab }
import ../drawing/creases { creases }
import ../rules/album { Album }
import ../rules/habits { Pursuit }
import ../rules/samples { man, sharp, stay }
import ../steps {
  look_at, marks_on, move, open_save, take_up, thread, touch_feature, turn_to, worn_in,
}

with test_tabs

fn lit_faces(tab: BrowserTab) -> Text {
  family = [
    "Leopold", "Bertha", "Mabel", "Rosa", "Mina", "Felix", "Julius", "Bea", "Desmond", "Ernest",
  ]
  family.filter(name => tab.count(css(".photos [data-name={name}] .lit")) > 0).join(" ")
}

test "a nose is followed to the father who gave it, and lit on those who have it from him" {
  tab = open_tab("/")
  touch_feature(tab, "Mabel", "nose")
  expect tab.texts(css(".thread strong")) == ["Mabel at 33, in 1920", "Leopold at 35, in 1890"]
  expect tab.texts(css(".thread p")) == [
    "Has the hawk nose of her father, Leopold.",
    "Brought the hawk nose into the family. The album goes no further back.",
  ]

  // Felix has a hawk nose too, but not Leopold's.
  expect lit_faces(tab) == "Leopold Mabel Rosa"
  expect tab.count(css(".lit")) == tab.count(css(".lit[data-feature=nose]"))
  expect tab.texts(css(".others")) == ["In this photograph, the same thread also reaches Rosa."]
  tab.click("Next five years")
  expect lit_faces(tab) == ""
}

test "an adopted child's bones lead out of the album, and her smirk to the father who raises her" {
  tab = open_tab("/")
  look_at(tab, "Bea, 3")
  tab.click("button nose")
  expect tab.texts(css(".thread p"))
    == ["Was adopted, and has the button nose of a birth parent who isn’t in this album."]
  tab.click("smirk, 3 years")
  expect tab.texts(css(".thread p")) == [
    "Copied it from Felix, growing up at the attic flat.",
    "Copied it from nobody in this album.",
    "It began here, with years of writing satire.",
  ]
}

// `x` and `y` are measured from between the eyes.
fn touch_close_up(tab: BrowserTab, x: F64, y: F64) {
  tab.point_at(css("#close-up svg"), x, y)
  tab.pointer_down()
  tab.pointer_up()
}

test "pointing at each part of a face follows that part" {
  // The last place is an old laugh line.
  places = [
    (3.0, 18.0, "nose"), (-20.0, -22.0, "brows"), (0.0, 58.0, "jaw"), (0.0, 42.0, "look of wonder"),
    (-22.0, 32.0, "grin"),
  ]
  tab = open_tab("/")
  look_at(tab, "Bertha, 58")
  for (x, y, title) in places {
    touch_close_up(tab, x, y)
    expect tab.is_visible("Following Bertha’s {title}")
  }
}

test "a laugh line can be followed when it runs beside a grimace's crease" {
  set_time_limit(2m)
  tab = open_tab("/")
  take_up(tab, "Leopold", "baking")
  for year in [1925, 1930, 1935] { turn_to(tab, year) }
  look_at(tab, "Leopold, 80")
  touch_close_up(tab, 22.25, 30.25)
  expect tab.texts(css(".features [aria-pressed=true]")) == ["grin, 15 years"]
}

test "on a face with lines of all six expressions, each crease can be followed by touching it" {
  set_time_limit(5m)
  works: List<Pursuit> = [:baking, :cards, :judging, :boxing, :clocks, :stars]
  lifes_work = each(works)
  var book = Album()
  anton = book.welcome(man("Anton", 1839), sharp, :founder)
  for pursuit in [lifes_work] + works { book.add_page([stay(anton, :house, pursuit)]) }

  tab = open_save(`{"seed":0,"plan":{"choices":[]},"album":` + json.encode(book) + `}`)
  look_at(tab, "Anton, 81")

  // His life's work has left all four of its creases, and the others one each.
  drawn = creases(book.pages[6].adults[0].portrait)
  expect drawn.size == 4 + 5
  for crease in drawn {
    some(:habit(worn)) = crease.feature else panic("a crease shows an expression")

    // A stroke may start under another line, so each of the crease's strokes is tried.
    var followed = List<Text>()
    for stroke in crease.path[1..].split('M') {
      [x, y, ..] =
        stroke.words().list().filter_map(it => it.to_float()) else panic("it has a start")
      touch_close_up(tab, x, y)
      followed.push(tab.texts(css(".ruled"))[0])
    }

    expect followed.has("Following Anton’s {worn.label}")
  }
}

test "a close-up counts the years in each expression, and what was seen in childhood" {
  tab = open_tab("/")
  look_at(tab, "Bertha, 58")
  expect worn_in(tab) == ["grin, 23 years", "look of wonder, 20 years"]

  // Mina had 3 years of baking at 5 hours, 12 of stargazing at 4, and 15 of conducting at 3. Her
  // grown sisters added 5 years of clowning at 2 hours, and 2 of baking.
  look_at(tab, "Mina, 23")
  expect tab.texts(css(".shares span")) == ["wonder 38%", "grimace 35%", "grin 27%"]
  expect tab.texts(css(".lifetime button")) == ["3", "8", "13", "18", "23"]
  tab.click("Mina at 8, in 1905")
  expect tab.texts(css(".shares span")) == ["grimace 41%", "wonder 34%", "grin 25%"]
}

test "a trail is dropped on a page that isn't a reunion, or lacks the feature or the person" {
  tab = open_tab("/")
  look_at(tab, "Mina, 23")
  tab.click("look of wonder, 12 years")
  expect tab.count(css(".thread li")) == 3
  tab.click("1915")
  expect tab.count(css(".thread li")) == 0 and tab.is_disabled("round jaw")
  tab.click("1905")
  expect tab.count(css(".thread li")) == 0 and tab.is_enabled("grimace, 5 years")
  tab.click("1890")
  expect tab.is_visible("Touch a face in the photograph")
}

test "two who came by the same expression separately aren't linked" {
  tab = open_tab("/")
  take_up(tab, "Julius", "boxing")
  for year in [1925, 1930, 1935] { turn_to(tab, year) }
  look_at(tab, "Julius, 42")
  tab.click("grimace, 15 years")
  expect tab.texts(css(".thread p"))
    == ["Copied it from nobody in this album.", "It began here, with years of boxing."]
  expect lit_faces(tab) == "Julius"
}

test "the expressions that Mina dropped are listed, lit and followed" {
  tab = open_tab("/")
  look_at(tab, "Mina, 23")
  expect worn_in(tab) == ["look of wonder, 12 years", "grimace, 5 years", "grin, 3 years"]
  tab.click("grimace, 5 years")
  expect lit_faces(tab) == "Leopold Mina"
  expect thread(tab) == [
    "Mina at 23, in 1920. Copied it from Leopold, growing up at Linden Street.",
    "Leopold at 50, in 1905. Copied it from nobody in this album.",
    "Leopold at 35, in 1890. It began here, with years of conducting.",
  ]
}

test "a dropped smirk leaves a crease to touch, and comes back when Bea takes it easy" {
  set_time_limit(2m)
  tab = open_tab("/")
  turn_to(tab, 1925)
  for name in ["Bea", "Leopold"] { move(tab, name, "the hill farm") }
  for year in [1930, 1935] { turn_to(tab, year) }

  // Each has a crease, and the grimace has her mouth too.
  expect marks_on(tab, "Bea", "smirk") == 1 and marks_on(tab, "Bea", "grimace") == 2
  touch_feature(tab, "Bea", "smirk")
  expect worn_in(tab) == ["smirk, 13 years", "grimace, 2 years"]
  expect lit_faces(tab) == "Felix Bea Desmond"
  expect thread(tab) == [
    "Bea at 18, in 1935. Copied it from Felix, growing up at the attic flat.",
    "Felix at 37, in 1925. Copied it from nobody in this album.",
    "Felix at 27, in 1915. It began here, with years of writing satire.",
  ]

  tab.click("Next five years")
  take_up(tab, "Bea", "ease")
  turn_to(tab, 1940)
  look_at(tab, "Bea, 23")
  expect worn_in(tab) == ["smirk, 18 years", "grimace, 2 years"]
  expect marks_on(tab, "Bea", "smirk") == 3 and marks_on(tab, "Bea", "grimace") == 1
}

test "a habit is said to begin under the first photograph that has it" {
  tab = open_tab("/")
  look_at(tab, "Julius, 27")
  tab.click("frown, 12 years")
  expect thread(tab) == ["Julius at 27, in 1920. It began here, with years of keeping accounts."]
  look_at(tab, "Bertha, 58")
  tab.click("grin, 23 years")
  expect thread(tab) == [
    "Bertha at 58, in 1920. Copied it from nobody in this album.",
    "Bertha at 28, in 1890. It began here, with years of baking bread.",
  ]

  // She didn't catch it from herself, so it didn't take a village.
  expect tab.count(css(".toast")) == 0
}

// Bea at 18, after ten years with Leopold at Linden Street and two with him at the hill farm.
fn bea_after_a_late_move() -> BrowserTab {
  tab = open_tab("/")
  move(tab, "Bea", "Linden Street")
  move(tab, "Mina", "the hill farm")
  for year in [1925, 1930] { turn_to(tab, year) }
  for name in ["Bea", "Leopold"] { move(tab, name, "the hill farm") }
  turn_to(tab, 1935)
  look_at(tab, "Bea, 18")
  tab
}

test "a late move doesn't change where Bea is said to have grown up" {
  set_time_limit(2m)
  tab = bea_after_a_late_move()
  tab.click("grimace, 12 years")
  expect thread(tab)[0]
    == "Bea at 18, in 1935. Copied it from Leopold, growing up at Linden Street."
}

test "a close-up's shares total 100" {
  set_time_limit(2m)
  expect bea_after_a_late_move().texts(css(".shares span"))
    == ["grimace 55%", "wonder 31%", "smirk 10%", "grin 4%"]
}
