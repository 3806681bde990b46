import test_tabs { BrowserTab, css, open_tab }
import ../steps { hope, marks_on, move, take_up, turn_to }

with test_tabs

fn shares_of(tab: BrowserTab, name: Str) -> List<Text> {
  tab.texts(css(".resident[data-name={name}] .shares span"))
}

test "a child's forecast adds the coming years to those behind them, and comes true" {
  tab = open_tab("/")
  expect shares_of(tab, "Bea") == ["smirk 75%", "grin 25%"]

  // Three years of Felix at 6 hours and Mabel at 2, and then five of Leopold at 8, are 18, 6
  // and 40.
  move(tab, "Leopold", "the hill farm")
  move(tab, "Bea", "the hill farm")
  expect shares_of(tab, "Bea") == ["grimace 63%", "smirk 28%", "grin 9%"]
  expect tab.texts(css("[data-name=Bea] .forecast")) == ["Will be copying a grimace, having seen:"]
  expect marks_on(tab, "Bea", "smirk") == 1 and marks_on(tab, "Bea", "grimace") == 0

  turn_to(tab, 1925)
  expect marks_on(tab, "Bea", "smirk") == 0 and marks_on(tab, "Bea", "grimace") == 1
  turn_to(tab, 1930)
  expect tab.has_text(css("[data-name=Bea] .forecast"), "Will leave childhood with a grimace")
}

test "a new pursuit brings a new expression and its first crease, and the old lines stay" {
  tab = open_tab("/")
  take_up(tab, "Leopold", "sailing")
  expect tab.texts(css("[data-name=Leopold] .forecast .tone")) == ["squint"]
  turn_to(tab, 1925)
  expect marks_on(tab, "Leopold", "squint") == 2 and marks_on(tab, "Leopold", "grimace") == 4
}

test "closing the pursuits without choosing changes nothing" {
  tab = open_tab("/")
  tab.click("Mina: growing orchids")
  expect tab.texts(css("[data-pursuit=ease] span")) == ["old habit: wonder", "8 hours at home"]
  tab.press("escape")
  expect tab.count(css("dialog")) == 0 and tab.is_visible("Mina: growing orchids")
}

test "someone who is moved keeps the focus, and is marked as moving until they're moved back" {
  tab = open_tab("/")
  move(tab, "Mina", "the hill farm")
  expect tab.is_focused("Move Mina to another home")
  expect tab.texts(css(".moving")) == ["Moving here from Linden Street"]
  move(tab, "Mina", "Linden Street")
  expect tab.count(css(".moving")) == 0
}

test "a drag inside a row's dialog doesn't move the row" {
  tab = open_tab("/")
  tab.click("Mina: growing orchids")
  tab.drag(css("dialog h2"), css("[data-pursuit=orchids]"))
  expect tab.count(css(".moving")) == 0 and tab.count(css("dialog")) == 1
}

test "a forecast's shares total 100" {
  tab = open_tab("/")
  move(tab, "Leopold", "the attic flat")
  turn_to(tab, 1925)
  expect shares_of(tab, "Bea") == ["grimace 44%", "smirk 42%", "grin 14%"]
  expect shares_of(tab, "Desmond") == ["grimace 50%", "smirk 38%", "grin 12%"]
}

fn baby_of(tab: BrowserTab, name: Str) -> List<Text> {
  tab.texts(css(".resident[data-name={name}] .baby")) + shares_of(tab, name)
}

test "a planned baby or adoption has a forecast, in the row of whoever plans it" {
  tab = open_tab("/")
  expect baby_of(tab, "Mabel")
    == ["The baby will be copying a smirk, having seen:", "smirk 75%", "grin 25%"]
  expect baby_of(tab, "Rosa")
    == ["The baby will be copying a grin, having seen:", "grin 56%", "frown 44%"]
  expect tab.count(css(".baby")) == 2

  hope(tab, "Mina", "Adopt")
  expect baby_of(tab, "Mina")
    == ["The baby will be copying a look of wonder, having seen:", "wonder 58%", "grimace 42%"]
  turn_to(tab, 1925)
  name =
    tab.attribute(css("#home-house li:last-child .resident"), "data-name") else panic("it has one")
  tab.click(css(".photos [data-name={name}] .figure"))
  expect tab.texts(css(".shares span")) == ["wonder 58%", "grimace 42%"]
  expect marks_on(tab, name, "wonder") == 1
}

test "a baby's forecast follows the plan" {
  tab = open_tab("/")
  take_up(tab, "Julius", "clocks")
  expect baby_of(tab, "Rosa")
    == ["The baby will be copying a squint, having seen:", "squint 55%", "grin 45%"]

  // Each of a couple has a forecast of their own, even while Bea is left alone.
  move(tab, "Julius", "the hill farm")
  hope(tab, "Julius", "Adopt")
  for name in ["Mabel", "Felix"] { move(tab, name, "Linden Street") }
  expect tab.is_disabled("Turn to 1925")
  expect shares_of(tab, "Rosa") == ["grin 100%"] and shares_of(tab, "Julius") == ["squint 100%"]

  hope(tab, "Rosa", "Will have a baby")
  expect baby_of(tab, "Rosa") == [] and shares_of(tab, "Julius") == ["squint 100%"]
}
