import test_tabs { css, open_tab }
import ./steps {
  caption_button, captions, look_at, move, open_year, reached, thread, turn_to, worn_in,
}

with test_tabs

test "the example in README.md runs as it's shown" {
  set_time_limit(2m)
  tab = open_tab("/")
  move(tab, "Leopold", "the attic flat")
  expect tab.texts(css("[data-name=Leopold] .moving")) == ["Moving here from Linden Street"]
  turn_to(tab, 1925)
  expect tab.texts(css("[data-name=Bea] .forecast")) == ["Will be copying a grimace, having seen:"]
  for year in [1930, 1935] { turn_to(tab, year) }

  look_at(tab, "Bea, 18")
  expect worn_in(tab) == ["smirk, 8 years", "grimace, 7 years"]
  tab.click("grimace, 7 years")
  expect tab.is_visible("Following Bea’s grimace")
  expect thread(tab) == [
    "Bea at 18, in 1935. Copied it from Leopold, growing up at the attic flat.",
    "Leopold at 80, in 1935. Copied it from nobody in this album.",
    "Leopold at 35, in 1890. It began here, with years of conducting.",
  ]
  expect tab.texts(css(".toast"))
    == ["Found: The conductor’s grimace. The old conductor’s own grimace, on someone adopted. ×"]

  tab.click("See where it went")
  expect reached(tab) == [
    "Leopold’s grimace has reached 3 others.",
    "Mina, from Leopold",
    "Bea, from Leopold",
    "Desmond, from Leopold",
  ]
}

test "the pages can be turned back to 1890, but not past the latest" {
  tab = open_tab("/")
  expect open_year(tab) == 1920 and tab.count(css(".photos [data-name]")) == 8
  expect tab.is_disabled("Later page") and tab.is_disabled("1925")
  tab.click("Earlier page")
  expect tab.texts(css("figcaption strong")) == ["Linden Street", "The attic flat"]
  tab.click("1890")
  expect tab.is_disabled("Earlier page")
  expect captions(tab) == ["Mabel, 3", "Leopold, 35", "Bertha, 28"]
  tab.click("Later page")
  expect open_year(tab) == 1895
}

test "an album can be played to its last page, where the family face is drawn" {
  set_time_limit(5m)
  tab = open_tab("/")
  for year in 1925..=2025 by 5 { turn_to(tab, year) }
  expect tab.is_visible("The Amory face") and tab.has_text(css(".ending"), "and 135 years.")
  expect tab.count(css(".sheet-footer")) == 0 and tab.count(css(".locket [data-feature=nose]")) == 1
}

test "every part fits a phone" {
  tab = open_tab("/")
  tab.resize(360, 740)
  for target in [
    "1915",
    "1920",
    caption_button("Bertha, 58"),
    "button nose",
    "Things to find",
  ] {
    tab.click(target)
    expect not tab.overflows_horizontally(css("html"))
  }
}

test "clicking about at random breaks nothing" {
  set_time_limit(5m)
  open_tab("/").run_random_steps(120)
}

test "starting another album asks first" {
  tab = open_tab("/")
  first_family = captions(tab)
  turn_to(tab, 1925)
  tab.click("Start another album")
  tab.click("Keep this one")
  expect open_year(tab) == 1925
  tab.click("Start another album")
  tab.click("Start again")
  expect open_year(tab) == 1920 and captions(tab) != first_family
}
