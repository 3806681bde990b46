import test_tabs { BrowserTab, css, open_tab }
import ../steps { marks_on, move, take_up, turn_to }

with test_tabs

fn shares_of(tab: BrowserTab, name: Str) -> List<Text> {
  tab.texts(css(".resident[data-name={name}] .shares span"))
}

test "a child's forecast adds the coming years to those behind them, and comes true" {
  tab = open_tab("/")
  expect shares_of(tab, "Bea") == ["smirk 75%", "grin 25%"]

  // Three years of Felix at 6 hours and Mabel at 2, and then five of Leopold at 8, are 18, 6
  // and 40.
  move(tab, "Leopold", "the hill farm")
  move(tab, "Bea", "the hill farm")
  expect shares_of(tab, "Bea") == ["grimace 63%", "smirk 28%", "grin 9%"]
  expect tab.texts(css("[data-name=Bea] .forecast")) == ["Will be copying a grimace, having seen:"]
  expect marks_on(tab, "Bea", "smirk") == 1 and marks_on(tab, "Bea", "grimace") == 0

  turn_to(tab, 1925)
  expect marks_on(tab, "Bea", "smirk") == 0 and marks_on(tab, "Bea", "grimace") == 1
  turn_to(tab, 1930)
  expect tab.has_text(css("[data-name=Bea] .forecast"), "Will leave childhood with a grimace")
}

test "a new pursuit brings a new expression and its first crease, and the old lines stay" {
  tab = open_tab("/")
  take_up(tab, "Leopold", "sailing")
  expect tab.texts(css("[data-name=Leopold] .forecast .tone")) == ["squint"]
  turn_to(tab, 1925)
  expect marks_on(tab, "Leopold", "squint") == 2 and marks_on(tab, "Leopold", "grimace") == 4
}

test "closing the pursuits without choosing changes nothing" {
  tab = open_tab("/")
  tab.click("Mina: growing orchids")
  expect tab.texts(css("[data-pursuit=ease] span")) == ["old habit: wonder", "8 hours at home"]
  tab.press("escape")
  expect tab.count(css("dialog")) == 0 and tab.is_visible("Mina: growing orchids")
}

test "someone who is moved keeps the focus, and is marked as moving until they're moved back" {
  tab = open_tab("/")
  move(tab, "Mina", "the hill farm")
  expect tab.is_focused("Move Mina to another home")
  expect tab.texts(css(".moving")) == ["Moving here from Linden Street"]
  move(tab, "Mina", "Linden Street")
  expect tab.count(css(".moving")) == 0
}

test "a drag inside a row's dialog doesn't move the row" {
  tab = open_tab("/")
  tab.click("Mina: growing orchids")
  tab.drag(css("dialog h2"), css("[data-pursuit=orchids]"))
  expect tab.count(css(".moving")) == 0 and tab.count(css("dialog")) == 1
}

test "a forecast's shares total 100" {
  tab = open_tab("/")
  move(tab, "Leopold", "the attic flat")
  turn_to(tab, 1925)
  expect shares_of(tab, "Bea") == ["grimace 44%", "smirk 42%", "grin 14%"]
  expect shares_of(tab, "Desmond") == ["grimace 50%", "smirk 38%", "grin 12%"]
}
