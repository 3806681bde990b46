import test_tabs { css, open_tab, role, wait }
import ../steps { move, residents, turn_to }

with test_tabs

test "someone who moves is in their new home's next photograph, five years older" {
  tab = open_tab("/")
  move(tab, "Bea", "Linden Street")
  expect residents(tab, "house") == ["Leopold, 65", "Bertha, 58", "Mina, 23", "Bea, 3"]
  turn_to(tab, 1925)
  expect tab.texts(css("figure:first-child .name")).sorted()
    == ["Bea, 8", "Bertha, 63", "Leopold, 70", "Mina, 28"]
  expect tab.is_visible("The next reunion is in 1935.")
}

test "a person can be dragged to another home" {
  tab = open_tab("/")
  tab.resize(1280, 1400)
  tab.drag(css(".resident[data-name=Mina] .cameo"), css("#home-farm ul"))
  expect residents(tab, "farm") == ["Mina, 23"]
}

test "the page won't turn while a child lives alone" {
  tab = open_tab("/")
  move(tab, "Bea", "the hill farm")
  expect tab.is_disabled("Turn to 1925") and tab.is_visible("The hill farm needs an adult.")
  move(tab, "Leopold", "the hill farm")
  expect tab.is_enabled("Turn to 1925") and not tab.is_visible("The hill farm needs an adult.")
}

test "a double click turns one page" {
  tab = open_tab("/")
  tab.double_click(css(".sheet-footer button"))
  wait(2s)
  expect tab.texts(css(".photos h2")) == ["1925"]
}

test "an earlier page can't be planned again" {
  tab = open_tab("/")
  turn_to(tab, 1925)
  tab.click("1920")
  expect tab.count(css(".resident")) == 0
  expect tab.texts(css("#lived-flat li"))[..3] == [
    "Mabel was clowning with a grin",
    "Felix was writing satire with a smirk",
    "Bea was growing up with a smirk",
  ]
  tab.click("Return to 1925")
  expect tab.count(css(".resident")) == 10
}

test "the album and a half-made plan outlast a reload, and two tabs share them" {
  (tab, other) = (open_tab("/"), open_tab("/"))
  turn_to(tab, 1925)
  move(tab, "Mina", "the hill farm")
  move(other, "Bertha", "the hill farm")
  tab.reload()
  expect residents(tab, "farm") == ["Bertha, 63", "Mina, 28"]
  expect residents(other, "farm") == ["Bertha, 63", "Mina, 28"]
}

test "starting another album asks first" {
  tab = open_tab("/")
  first_family = tab.texts(css(".photos .name"))
  turn_to(tab, 1925)
  tab.click("Start another album")
  tab.click("Keep this one")
  expect tab.texts(css(".photos h2")) == ["1925"]
  tab.click("Start another album")
  tab.click("Start again")
  expect tab.texts(css(".photos h2")) == ["1920"]
    and tab.texts(css(".photos .name")) != first_family
}

test "a damaged save gives a fresh album, and says so" {
  tab = open_tab("/")
  tab.store(:local, "story", "[1, 2")
  tab.reload()
  expect tab.has_text(role(:alert), "couldn’t be read") and tab.is_enabled("Turn to 1925")
}
