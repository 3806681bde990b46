import test_tabs { css, open_tab }
import ../steps { hope, residents, turn_to }

with test_tabs

test "the chosen suitor moves in, five years older" {
  tab = open_tab("/")
  hope(tab, "Mina", "Find a partner")
  offered = tab.texts(css(".suitor strong"))
  (name, some(age)) = offered[4].cut_text(", ") else panic("a suitor has an age")
  pursuit = tab.texts(css(".suitor .tone"))[4]
  tab.click(css(".suitor:nth-child(5)"))

  // The same six are offered again, with the choice marked.
  hope(tab, "Mina", "Will settle down with {name}")
  expect tab.texts(css(".suitor strong")) == offered
  expect tab.texts(css(".suitor[aria-pressed=true] strong")) == [offered[4]]
  tab.click("Close")

  turn_to(tab, 1925)
  expect residents(tab, "house").has("{name}, {(age.to_int() else 0) + 5}")
  expect tab.texts(css("[data-name={name}] .relation")) == ["Mina’s partner"]
  expect tab.is_visible("{name}: {pursuit}")
}

test "a chosen suitor keeps their name when someone else picks a partner too" {
  tab = open_tab("/")
  for year in 1925..=1940 by 5 { turn_to(tab, year) }
  tab.click(css("[data-name=Bea] .hopes button:first-child"))
  chosen = tab.texts(css(".suitor strong"))[2]
  tab.click(css(".suitor:nth-child(3)"))
  hope(tab, "Mina", "Find a partner")
  tab.click(css(".suitor:nth-child(2)"))

  hope(tab, "Bea", "Will settle down with Vera")
  expect tab.texts(css(".suitor strong"))[2] == chosen
  expect tab.texts(css(".suitor[aria-pressed=true] strong")) == [chosen]
}

test "hopes that are given up bring nobody" {
  tab = open_tab("/")
  hope(tab, "Mina", "Find a partner")
  tab.click(css(".suitor:first-child"))
  tab.click(css("[data-name=Mina] .hopes [aria-pressed=true]"))
  tab.click("Stay single")
  hope(tab, "Mabel", "Will adopt")
  hope(tab, "Rosa", "Will have a baby")
  turn_to(tab, 1925)
  expect tab.count(css(".resident")) == 8
}

test "one hope replaces another" {
  tab = open_tab("/")
  hope(tab, "Mabel", "Have a baby")
  hope(tab, "Rosa", "Adopt")
  turn_to(tab, 1925)
  expect tab.count(css(".resident")) == 10
  expect tab.texts(css("#home-flat .relation"))[3] is "son of Mabel and Felix"
    | "daughter of Mabel and Felix"
  expect tab.texts(css("#home-cottage .relation"))[2].starts_with("adopted")
}

test "the family stops growing at eighteen, and the page says why" {
  tab = open_tab("/")
  for name in ["Mina", "Felix", "Julius"] { hope(tab, name, "Adopt") }
  turn_to(tab, 1925)
  for name in ["Mabel", "Rosa", "Mina", "Felix", "Julius"] {
    if tab.count(css("[data-name={name}] .hopes [aria-pressed=true]")) == 0 {
      hope(tab, name, "Adopt")
    }
  }

  turn_to(tab, 1930)
  expect tab.count(css(".resident")) == 18 and tab.count(css(".hopes button:not([disabled])")) == 0
  expect tab.is_visible("There’s no room for anyone new. A reunion photograph holds 18.")
}
