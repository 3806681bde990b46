import json
import test_tabs { BoundingBox, BrowserTab, css, open_tab }
import ./steps {
  choose_in_tree, follow_forward, lit_in_tree, look_at, move, open_save, open_story, put_story,
  raised, reached, stored_save, take_up, touch_feature, turn_to,
}
import ./story/amorys { amorys_in, crowded_amorys, mina }

with test_tabs

const open_a_reunion = "To follow a feature, open a reunion, one of the years edged in gold."

// The words, the threads and the fading all have to tell the same story.
fn expect_reach(tab: BrowserTab, summary: Str, handings: [(Str, Str)], lit: Str) {
  expect reached(tab) == [summary] + handings.map(((to, from)) => "{to}, from {from}")
  expect tab.count(css(".red-thread")) == handings.size
  for (to, from) in handings {
    expect tab.count(css(".red-thread[data-from={from}][data-to={to}]")) == 1
  }

  expect lit_in_tree(tab) == lit and tab.count(css(".faded .lit")) == 0
  expect tab.count(css(".faded")) == tab.count(css(".member")) - handings.size - 1
}

fn is_nothing_lit(tab: BrowserTab) -> Bool {
  reached(tab) == [] and tab.count(css(".reached, .faded, .lit, .red-thread")) == 0
}

test "in 1920, a feature lights those who had it from its first person, however long the album is" {
  set_time_limit(2m)
  tab = open_story(amorys_in(each(1920, 2025)))
  tab.click("Family tree")
  tab.click("1920")
  expect is_nothing_lit(tab)

  // Felix has a hawk nose too.
  follow_forward(tab, "Rosa", "nose")
  expect_reach(
    tab,
    "Leopold’s nose has reached 2 others.",
    [("Mabel", "Leopold"), ("Rosa", "Leopold")],
    "Leopold Mabel Rosa",
  )
  expect tab.count(css(".member .lit[data-feature=nose]")) == 3
  follow_forward(tab, "Mina", "grimace")
  expect_reach(tab, "Leopold’s grimace has reached 1 other.", [("Mina", "Leopold")], "Leopold Mina")
  choose_in_tree(tab, "Bea")
  expect is_nothing_lit(tab)
  tab.click(css("#close-up .narrow[data-touch=nose]"))
  expect_reach(tab, "Bea’s nose has reached nobody else.", [], "Bea")
}

test "a thread crosses branches, and following it finds nothing and saves nothing" {
  set_time_limit(2m)
  tab = open_tab("/")
  for name in ["Bea", "Mina"] { move(tab, name, "the hill farm") }
  take_up(tab, "Mina", "boxing")
  for year in [1925, 1930, 1935] { turn_to(tab, year) }
  saved = stored_save(tab)

  tab.click("Family tree")
  follow_forward(tab, "Leopold", "grimace")
  expect_reach(
    tab,
    "Leopold’s grimace has reached 2 others.",
    [("Mina", "Leopold"), ("Bea", "Mina")],
    "Leopold Mina Bea",
  )
  expect raised(tab, "Bea") == ["Raised by Mina, Felix and Mabel."]
  expect tab.attribute(css(".tie-adoption[data-to=Bea]"), "data-from") == "Mabel and Felix"
  follow_forward(tab, "Bea", "smirk")
  expect_reach(
    tab,
    "Felix’s smirk has reached 2 others.",
    [("Bea", "Felix"), ("Desmond", "Felix")],
    "Felix Bea Desmond",
  )

  // In a photograph, this would be the conductor's grimace.
  follow_forward(tab, "Bea", "grimace")
  tab.click("Close the tree")
  tab.click("Things to find")
  expect tab.is_visible("0 of 7 found") and stored_save(tab) == saved
}

test "a trail that the tree covers doesn't count toward a find until it's shown" {
  set_time_limit(2m)

  // Mina's grimace is no find in 1920, but by 1935 she has the lines of a fourth expression.
  var tale = amorys_in(1930)
  tale.plan.take_up(mina, :sailing)
  tale.turn_page()
  tab = open_story(tale)
  saved = stored_save(tab)
  tab.click("1920")
  look_at(tab, "Mina, 23")
  tab.click("grimace, 5 years")
  tab.click("See where it went")
  tab.click("1935")
  expect stored_save(tab) == saved and tab.count(css(".toast")) == 0
  tab.click("Close the tree")
  expect tab.has_text(css(".toast"), "A well-used face")
}

test "a trail leads to the tree, where the dead can be followed too, at any reunion" {
  set_time_limit(2m)
  tab = open_story(amorys_in(1950))
  touch_feature(tab, "Ernest", "nose")
  tab.click("See where it went")
  expect tab.texts(css("#close-up h2")) == ["Ernest, 28"] and tab.is_focused(css("#tree"))
  expect_reach(
    tab,
    "Leopold’s nose has reached 3 others.",
    [("Mabel", "Leopold"), ("Rosa", "Leopold"), ("Ernest", "Rosa")],
    "Leopold Mabel Rosa Ernest",
  )

  // Desmond has a grimace of his own.
  follow_forward(tab, "Desmond", "grimace")
  expect lit_in_tree(tab) == "Desmond"
  follow_forward(tab, "Leopold", "grimace")
  expect lit_in_tree(tab) == "Leopold Mina" and not tab.is_visible(open_a_reunion)
  tab.click("1940")
  expect is_nothing_lit(tab) and tab.is_visible(open_a_reunion) and tab.is_disabled("hawk nose")
  tab.click("1935")
  expect lit_in_tree(tab) == "Leopold Mina"
}

test "in 2025, a grin has gone from one branch to another" {
  set_time_limit(2m)
  tab = open_story(amorys_in(2025))
  tab.click("Family tree")
  follow_forward(tab, "Esme", "grin")
  expect_reach(
    tab,
    "Sylvia’s grin has reached 5 others.",
    [
      ("Kenji", "Sylvia"), ("Joel", "Sylvia"), ("Bodhi", "Joel"), ("Esme", "Joel"),
      ("Cleo", "Joel"),
    ],
    "Sylvia Joel Kenji Bodhi Esme Cleo",
  )
  expect tab.attribute(css(".tie-birth[data-to=Joel]"), "data-from") == "Nora and Peter"
  follow_forward(tab, "Bertha", "wonder")
  expect_reach(
    tab,
    "Bertha’s look of wonder has reached 2 others.",
    [("Mina", "Bertha"), ("Tomas", "Mina")],
    "Bertha Mina Tomas",
  )
}

test "a feature lights nothing at a reunion from before it was worn" {
  tab = open_tab("/")
  tab.click("Family tree")
  follow_forward(tab, "Mina", "wonder")
  tab.click("1905")
  expect is_nothing_lit(tab) and tab.texts(css("#close-up h2")) == ["Mina, 8"]
  tab.click("1920")
  expect lit_in_tree(tab) == "Bertha Mina"
}

test "a feature can be followed by keyboard" {
  tab = open_tab("/")
  tab.press_in("Family tree", "enter")
  for key in ["tab", "tab", "enter", "tab", "enter", "tab", "space"] { tab.press(key) }
  expect reached(tab)[0] == "Leopold’s nose has reached 2 others." and tab.is_focused("hawk nose")
}

test "starting another album, here or in another tab, clears the person and the feature" {
  set_time_limit(2m)
  tab = open_story(amorys_in(1950))
  tab.click("Family tree")
  follow_forward(tab, "Leopold", "nose")
  starter = if each(true, false) { tab } else { open_tab("/") }
  starter.click("Start another album")
  starter.click("Start again")
  expect tab.count(css(".member")) == 8 and tab.count(css("#close-up")) == 0 and is_nothing_lit(tab)
}

// All the tree's words, and the paths of the lines and threads to each of these people.
fn drawn(tab: BrowserTab, names: [Str]) -> List<Text?> {
  paths = names.flat_map(name => [".tie", ".red-thread"].map(kind => css("{kind}[data-to={name}]")))
  [some(tab.texts(css("#tree"))[0])] + paths.map(it => tab.attribute(it, "d"))
}

test "a page's tree has the same words and threads at the album's end as when it was new" {
  set_time_limit(2m)
  tab = open_story(amorys_in(1965))
  tab.click("Family tree")
  follow_forward(tab, "Bertha", "wonder")
  when_new = drawn(tab, ["Mina", "Tomas"])
  expect when_new.all(it => it is not none)

  // On the way back, what's followed loses its person, and everyone whom it had reached.
  put_story(tab, amorys_in(2025))
  follow_forward(tab, "Esme", "grin")
  tab.click("1965")
  expect is_nothing_lit(tab) and tab.count(css("#close-up")) == 0
  follow_forward(tab, "Bertha", "wonder")
  expect drawn(tab, ["Mina", "Tomas"]) == when_new
}

// Points all along a thread that's drawn with this path, in the drawing's own lengths.
fn points_along(path: Str) -> List<(F64, F64)> {
  numbers = path.words().list().filter_map(it => it.to_float())
  var points = List<(F64, F64)>()
  for at in 0..numbers.size - 2 by 6 {
    for step in 0..=400 {
      t = F64(step) / 400.0
      rest = 1.0 - t
      var x = 0.0, y = 0.0
      for i, weight in [rest * rest * rest, 3.0 * rest * rest * t, 3.0 * rest * t * t, t * t * t] {
        x += weight * numbers[at + 2 * i]
        y += weight * numbers[at + 2 * i + 1]
      }

      points.push((x, y))
    }
  }

  points
}

// Lays each thread, at its full width, over the portraits, names and dates as the browser has them.
fn expect_threads_clear(tab: BrowserTab) {
  drawing = tab.bounding_box(css(".drawing > svg"))
  view_width = tab.attribute(css(".drawing > svg"), "viewBox")?.words().list().get(2)?.to_float()
  unit = drawing.width / (view_width else panic("it has a size"))
  (names, boxes) = (tab.texts(css(".member strong")), tab.bounding_boxes(css(".member > *")))
  expect boxes.size == 3 * names.size
  for handing in reached(tab)[1..] {
    (to, some(from)) = handing.cut_text(", from ") else panic("it names both")
    path = tab.attribute(css(".red-thread[data-to={to}]"), "d") else panic("it has a thread")
    dots = points_along(path).map(((x, y)) => BoundingBox {
      x: drawing.x + (x - 1.3) * unit,
      y: drawing.y + (y - 1.3) * unit,
      width: 2.6 * unit,
      height: 2.6 * unit,
    })

    for i, box in boxes {
      name = names[i / 3]
      expect name == to or name == from or not dots.any(it => it.overlaps(box))
    }
  }
}

test "the conductor's grimace skips a row without touching anyone in it" {
  set_time_limit(2m)
  tab = open_tab("/")
  move(tab, "Leopold", "the attic flat")
  for year in [1925, 1930, 1935] { turn_to(tab, year) }
  tab.resize(each(1400, 390), 800)
  tab.click("Family tree")
  follow_forward(tab, "Leopold", "grimace")
  expect_reach(
    tab,
    "Leopold’s grimace has reached 3 others.",
    [("Mina", "Leopold"), ("Bea", "Leopold"), ("Desmond", "Leopold")],
    "Leopold Mina Bea Desmond",
  )
  expect_threads_clear(tab)
}

test "in a crowded tree, Felix's smirk touches nobody on its way, even with the widest names" {
  set_time_limit(5m)
  (width, is_renamed) = each((1400, false), (390, true))
  var saved = json.encode(crowded_amorys())
  if is_renamed { saved = saved.replace(`"name":"`, `"name":"WWWW`) }
  tab = open_save(saved)
  tab.resize(width, 800)
  tab.click("Family tree")
  follow_forward(tab, if is_renamed { "WWWWFelix" } else { "Felix" }, "smirk")
  expect tab.count(css(".red-thread")) > 5
  expect_threads_clear(tab)
}
