import test_tabs { BoundingBox, BrowserTab, css, open_tab, role, wait }
import ../steps { is_inside, move, open_on_touch_screen, open_year, residents, turn_to, window_of }

with test_tabs

test "someone who moves is in their new home's next photograph, five years older" {
  tab = open_tab("/")
  move(tab, "Bea", "Linden Street")
  expect residents(tab, "house") == ["Leopold, 65", "Bertha, 58", "Mina, 23", "Bea, 3"]
  turn_to(tab, 1925)
  expect tab.texts(css("figure:first-child .name")).sorted()
    == ["Bea, 8", "Bertha, 63", "Leopold, 70", "Mina, 28"]
  expect tab.is_visible("The next reunion is in 1935.")
}

test "a person can be dragged to another home" {
  tab = open_tab("/")
  tab.resize(1280, 1400)
  tab.drag(css(".resident[data-name=Mina] .cameo"), css("#home-farm ul"))
  expect residents(tab, "farm") == ["Mina, 23"]
}

test "a person who is dropped on the turn button is let go, and the page doesn't turn" {
  tab = open_tab("/")
  tab.drag(css(".resident[data-name=Mina] .cameo"), "Turn to 1925")
  wait(1s)
  expect not residents(tab, "house").has("Mina, 23") and open_year(tab) == 1920
}

test "the page won't turn while a child lives alone" {
  tab = open_tab("/")
  move(tab, "Bea", "the hill farm")
  expect tab.is_disabled("Turn to 1925") and tab.is_visible("The hill farm needs an adult.")
  move(tab, "Leopold", "the hill farm")
  expect tab.is_enabled("Turn to 1925") and not tab.is_visible("The hill farm needs an adult.")
}

fn expect_focus_in_view(tab: BrowserTab, window: BoundingBox) {
  focused = tab.bounding_box(css(":focus"))
  expect is_inside(focused, window) and not focused.overlaps(tab.bounding_box(css(".sheet-footer")))
}

// Tabs from the top of the page to the turn button and back, and returns how many of the stops on
// each way were in the planner.
fn tab_through_planner(tab: BrowserTab, window: BoundingBox) -> List<Int> {
  [("tab", ".sheet-footer :focus"), ("shift+tab", "[role=tab]:focus")].map(((key, end)) => {
    var stops = 0
    while tab.count(css(end)) == 0 {
      tab.press(key)
      if tab.count(css(".sheet :focus")) == 0 { continue }
      expect_focus_in_view(tab, window)
      stops += 1
    }

    stops
  })
}

test "each stop in the planner is in view and clear of the bar while it has the focus" {
  set_time_limit(5m)
  (width, height) = each((800, 700), (683, 360), (390, 800))
  tab = open_tab("/")
  tab.resize(width, height)
  expect tab_through_planner(tab, window_of(width, height)) == [39, 39]
}

test "the focus stays in view in any shape of window, however it moves about the planner" {
  set_time_limit(5m)
  (width, height) = each((320, 568), (568, 320), (900, 300), (901, 300), (1400, 900))
  (tab, window) = (open_on_touch_screen(width, height), window_of(width, height))

  // The focus follows whoever is moved, and a child who is alone gives the bar more to say.
  for (name, home) in [("Bea", "the hill farm"), ("Mina", "the harbor cottage")] {
    tab.press_in("Move {name} to another home", "enter")
    tab.press_in("To {home}", "enter")
    expect tab.is_focused("Move {name} to another home")
    expect_focus_in_view(tab, window)
  }

  // Bea is carried from the last home to the first, by her handle.
  tab.press_in("Move Bea", "space")
  for key in ["left", "left", "left", "space"] {
    tab.press(key)
    expect_focus_in_view(tab, window)
  }

  expect residents(tab, "house").has("Bea, 3")
  tab.press_in("Find a partner", "enter")
  tab.press_in(css(".suitor:last-child"), "enter")
  expect_focus_in_view(tab, window)
  tab.focus("Next five years")
  expect tab_through_planner(tab, window) == [39, 39]
}

test "an earlier page can't be planned again" {
  tab = open_tab("/")
  turn_to(tab, 1925)
  tab.click("1920")
  expect tab.count(css(".resident")) == 0
  expect tab.texts(css("#lived-flat li"))[..3] == [
    "Mabel was clowning with a grin",
    "Felix was writing satire with a smirk",
    "Bea was growing up with a smirk",
  ]
  tab.click("Return to 1925")
  expect tab.count(css(".resident")) == 10
}
