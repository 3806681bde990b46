import test_tabs { css, open_tab }
import ../steps { look_at, move, open_story, take_up, thread, turn_to, worn_in }
import ../story/amorys { amorys_in, leopold }

with test_tabs

test "the old conductor's grimace is found on his adopted granddaughter, once, and is kept" {
  tab = open_tab("/")
  move(tab, "Leopold", "the attic flat")
  for year in [1925, 1930, 1935] { turn_to(tab, year) }
  look_at(tab, "Bea, 18")
  tab.click("grimace, 7 years")
  tab.click("grimace, 7 years")
  expect tab.count(css(".toast")) == 1 and tab.has_text(css(".toast"), "The conductor’s grimace")

  tab.reload()
  tab.click("1890")
  tab.click("Things to find")
  expect tab.is_visible("1 of 7 found")
  tab.click("See it again on Bea, in 1935")
  expect tab.texts(css(".thread strong"))
    == ["Bea at 18, in 1935", "Leopold at 80, in 1935", "Leopold at 35, in 1890"]
}

test "nothing is found between reunions" {
  tab = open_tab("/")
  move(tab, "Bea", "Linden Street")
  turn_to(tab, 1925)
  tab.click(css(".photos [data-name=Bea] [data-feature=nose]"))

  // Her aunt and her grandmother are home for 11 hours a day, against Leopold's 8.
  expect tab.is_disabled("look of wonder, 5 years")
  tab.click("Things to find")
  expect tab.is_visible("0 of 7 found")
}

test "the grimace is found when its trail is reached by turning to the reunion" {
  set_time_limit(2m)
  tab = open_tab("/")
  move(tab, "Leopold", "the attic flat")
  for year in 1925..=1940 by 5 { turn_to(tab, year) }
  tab.click(css(".photos [data-name=Desmond] [data-feature=nose]"))
  tab.click("1935")
  expect tab.texts(css(".thread strong"))
    == ["Desmond at 11, in 1935", "Leopold at 80, in 1935", "Leopold at 35, in 1890"]
  tab.click("Things to find")
  expect tab.texts(css(".sheet h2")) == ["1 of 7 found"]
}

test "a trail counts by whichever control its page is reached, and is announced once" {
  set_time_limit(2m)
  var tale = amorys_in(1920)
  tale.plan.move(leopold, :flat)
  for _ in 0..4 { tale.turn_page() }
  tab = open_story(tale)

  (year, control) = each(
    ("1930", "Later page"),
    ("1940", "Earlier page"),
    ("1925", "1935"),
    ("1925", "Desmond at 11, in 1935"),
  )
  tab.click(year)
  tab.click(css(".photos [data-name=Desmond] [data-feature=nose]"))
  for target in [control, year, control] { tab.click(target) }
  expect tab.count(css(".toast")) == 1
  tab.reload()
  tab.click("Things to find")
  expect tab.is_visible("See it again on Desmond, in 1935")
}

test "the grimace is found through Mina, who dropped it, but four pictures make no heirloom" {
  set_time_limit(2m)
  tab = open_tab("/")
  for name in ["Bea", "Mina"] { move(tab, name, "the hill farm") }
  take_up(tab, "Mina", "boxing")
  for year in [1925, 1930, 1935] { turn_to(tab, year) }
  look_at(tab, "Bea, 18")
  expect worn_in(tab) == ["grimace, 12 years", "smirk, 3 years"]
  tab.click("grimace, 12 years")
  expect thread(tab) == [
    "Bea at 18, in 1935. Copied it from Mina, growing up at the hill farm.",
    "Mina at 38, in 1935. Copied it from Leopold, growing up at Linden Street.",
    "Leopold at 50, in 1905. Copied it from nobody in this album.",
    "Leopold at 35, in 1890. It began here, with years of conducting.",
  ]

  tab.click("Things to find")
  expect tab.is_visible("2 of 7 found")
  for find in ["conductors_grimace", "village"] {
    expect tab.count(css("[data-find={find}] button")) == 1
  }
}

test "a find is announced once, with its hint" {
  tab = open_tab("/")
  look_at(tab, "Mabel, 33")
  tab.click("hawk nose")
  hint = "Someone whose nose, jaw and brows all came from one parent."
  expect tab.texts(css(".toast")) == ["Found: The spitting image. {hint} ×"]
}
