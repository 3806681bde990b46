import test_tabs { BoundingBox, BrowserTab, css, open_tab }
import ../steps {
  choose_in_tree, follow_forward, hope, is_inside, look_at, open_on_touch_screen, open_story,
  open_year, put_story, raised, rename, touch_feature, turn_to, window_of,
}
import ../story/amorys { amorys_in, crowded_amorys }

with test_tabs

// The names in each row, from left to right.
fn rows(tab: BrowserTab) -> List<Text> {
  List
    .filled_by(8, row => tab.texts(css(".member[data-row='{row}'] strong")).join(" "))
    .filter(it => not it.is_empty())
}

// Who is at the other end of someone's line, if it's of this kind.
fn tie(tab: BrowserTab, name: Str, bond: Str) -> Text? {
  tab.attribute(css(".tie-{bond}[data-to={name}]"), "data-from")
}

fn dates_of(tab: BrowserTab, name: Str) -> Text {
  tab.texts(css(".member[data-name={name}] .dates")).join("")
}

test "the tree of 1920 has eight people in three rows, and that of 1890 has three" {
  set_time_limit(2m)
  tab = open_story(amorys_in(each(1920, 2025)))
  tab.click("Family tree")
  tab.click("1920")
  expect rows(tab) == ["Leopold Bertha", "Mabel Felix Rosa Julius Mina", "Bea"]
  expect tie(tab, "Felix", "partners") == "Mabel" and tie(tab, "Julius", "partners") == "Rosa"
  expect tie(tab, "Mina", "birth") == "Bertha and Leopold"
  expect tie(tab, "Bea", "adoption") == "Mabel and Felix" and tab.count(css(".tie")) == 7
  expect tab.texts(css(".key li")) == ["Partners", "Birth", "Adoption", "Handed down"]

  expect raised(tab, "Mina") == ["Raised by Bertha, Leopold, Mabel and Rosa."]
  expect raised(tab, "Bea") == ["Raised by Felix and Mabel."] and raised(tab, "Felix") == []
  expect tab.texts(css("#close-up h2")) == ["Felix, 32"] and tab.is_visible("The family in 1920")
  tab.click("1890")
  expect rows(tab) == ["Leopold Bertha", "Mabel"]
}

test "the dead stay in the tree, with a year of death from their last photograph on" {
  tab = open_story(amorys_in(1950))
  tab.click("Family tree")
  expect tab.count(css(".member")) == 14 and rows(tab).size == 4
  expect dates_of(tab, "Leopold") == "1855–1940" and dates_of(tab, "Bertha") == "1862–1950"
  choose_in_tree(tab, "Leopold")
  expect tab.texts(css("#close-up h2")) == ["Leopold, 85"] and tab.is_visible("The family in 1950")
  tab.click("1940")
  expect dates_of(tab, "Leopold") == "1855–1940" and dates_of(tab, "Bertha") == "born 1862"
  tab.click("1935")
  expect dates_of(tab, "Leopold") == "born 1855"
    and tab.texts(css("#close-up h2")) == ["Leopold, 80"]
}

test "the tree of 2025 has 27 people in six rows" {
  tab = open_story(amorys_in(2025))
  tab.click("Family tree")
  expect tab.count(css(".member")) == 27 and rows(tab).size == 6
  expect raised(tab, "Willa") == ["Raised by Yvonne, Desmond, Frieda and Sidney."]

  // She stays chosen through a year that she isn't in.
  tab.click("1995")
  expect tab.count(css("#close-up")) == 0
  tab.click("2000")
  expect tab.texts(css("#close-up h2")) == ["Willa, 1"]
}

test "a child who was adopted by one person still hangs from them alone once they have a partner" {
  set_time_limit(2m)
  tab = open_tab("/")
  hope(tab, "Mina", "Adopt")
  turn_to(tab, 1925)
  tab.click("Family tree")
  baby = tab.attribute(css(".tie-adoption[data-from=Mina]"), "data-to") else panic("it has a name")
  expect raised(tab, baby) == ["Raised by Leopold, Mina and Bertha."]
  tab.click("Close the tree")
  hope(tab, "Mina", "Find a partner")
  tab.click(css(".suitor:last-child"))
  turn_to(tab, 1930)
  tab.click("Family tree")
  expect tab.count(css(".tie-partners[data-from=Mina]")) == 1
  expect tie(tab, baby, "adoption") == "Mina"
}

test "children of one year go by their names on that page, with a curly apostrophe after letters" {
  set_time_limit(2m)
  tab = open_tab("/")
  hope(tab, "Felix", "Adopt")
  turn_to(tab, 1925)
  rename(tab, "Desmond", "O’Neil")
  rename(tab, "Lena", "Olive")
  turn_to(tab, 1930)
  tab.click("Family tree")
  expect dates_of(tab, "Olive") == "born 1924" and dates_of(tab, "O’Neil") == "born 1924"
  expect rows(tab)[2] == "Bea Olive O’Neil Ernest"
  tab.click("1925")
  expect rows(tab)[2] == "Bea Desmond Lena Ernest"
}

test "the tree stays open until it's closed, and the focus goes there and back" {
  tab = open_tab("/")
  tab.press_in("Family tree", "enter")
  expect tab.is_focused(css("#tree")) and tab.count(css(".photos")) == 0
  tab.click("Earlier page")
  expect tab.is_visible("The family in 1915")
  tab.press_in("Close the tree", each("enter", "escape"))
  expect tab.count(css("#tree")) == 0 and open_year(tab) == 1915
  expect tab.is_focused("Family tree")
}

test "no portraits or names overlap in a crowded tree, on a desk or a phone" {
  set_time_limit(5m)
  tab = open_story(crowded_amorys())
  tab.resize(each(1400, 390), 800)
  tab.click("Family tree")
  expect not tab.overflows_horizontally(css("html"))
  expect tab.bounding_box(css(".frame")).width >= tab.bounding_box(css(".book")).width - 20.0

  boxes = tab.bounding_boxes(css(".member > *"))
  expect boxes.size == 37 * 3
  for i, box in boxes {
    expect box.height >= 13.0 and not boxes[..i].any(other => other.overlaps(box))
  }
}

test "everyone in a crowded tree can be reached, seen and chosen by keyboard alone" {
  set_time_limit(10m)
  tab = open_story(crowded_amorys())
  width = each(1400, 390)
  tab.resize(width, 800)
  window = window_of(width, 800)
  tab.press_in("Family tree", "enter")
  tab.press("tab")
  names = tab.texts(css(".member strong"))
  expect names.size == 37

  for name in names {
    tab.press("tab")
    tab.press("enter")
    expect tab.texts(css("#close-up h2"))[0].starts_with("{name}, ")
    seen = tab.bounding_box(css(".member[data-name={name}]"))
    expect is_inside(seen, tab.bounding_box(css(".frame"))) and is_inside(seen, window)
    expect tab.bounding_box(css("#close-up h2")).overlaps(window)
    tab.press("tab")
  }

  tab.press_in("To the close-up", "enter")
  expect tab.is_focused(css("#chosen"))
}

// Whoever is chosen has their portrait and name on the screen, and so has any line on what their
// feature has reached. A window that `is_roomy` has to show their whole button, with its dates.
fn expect_chosen_in_view(tab: BrowserTab, window: BoundingBox, is_roomy: Bool = false) {
  chosen = ".member[aria-pressed=true]"
  parts = if is_roomy { css(chosen) } else { css("{chosen} > :is(.cameo, strong)") }
  for part in tab.bounding_boxes(parts) {
    expect is_inside(part, tab.bounding_box(css(".frame"))) and is_inside(part, window)
  }

  if tab.count(css("#reach-title")) > 0 {
    summary = tab.bounding_box(css("#reach-title"))
    expect is_inside(summary, tab.bounding_box(css("#chosen"))) and is_inside(summary, window)
  }
}

test "on a phone, choosing someone brings their close-up onto the screen" {
  tab = open_tab("/")
  tab.resize(390, 700)
  tab.click("Family tree")
  tab.scroll_by(css("h1"), 0.0, -500.0)
  choose_in_tree(tab, "Leopold")
  window = window_of(390, 700)
  expect tab.texts(css(".member[aria-pressed=true] strong")) == ["Leopold"]
  expect is_inside(tab.bounding_box(css("#chosen")), window)
  expect_chosen_in_view(tab, window, is_roomy: true)
}

test "on a phone, following a feature leaves whoever is chosen in view, above what it has reached" {
  set_time_limit(2m)
  tab = open_story(amorys_in(1950))
  tab.resize(390, 800)
  if each(true, false) {
    tab.click("Family tree")
    follow_forward(tab, "Ernest", "nose")
  } else {
    touch_feature(tab, "Ernest", "nose")
    tab.click("See where it went")
  }

  expect tab.texts(css(".member[aria-pressed=true] strong")) == ["Ernest"]
  expect tab.texts(css("#reach-title")) == ["Leopold’s nose has reached 3 others."]
  expect_chosen_in_view(tab, window_of(390, 800), is_roomy: true)
}

test "on a phone that's held sideways, whoever is chosen stays in view after each step" {
  set_time_limit(5m)
  (width, height) = each((667, 331), (800, 360), (800, 300))
  (year, name, others) = each((1920, "Leopold", 2), (1950, "Ernest", 3))
  tab = open_on_touch_screen(width, height)
  put_story(tab, amorys_in(year))
  tab.tap("Family tree")
  tab.tap(css(".member[data-name={name}]"))
  expect_chosen_in_view(tab, window_of(width, height))
  tab.tap("hawk nose")
  expect tab.texts(css("#reach-title")) == ["Leopold’s nose has reached {others} others."]
  expect_chosen_in_view(tab, window_of(width, height))
}

test "in any shape of window, each row's people stay in view, however they come to be chosen" {
  set_time_limit(10m)
  (width, height) = each(
    (320, 480),
    (320, 568),
    (480, 400),
    (568, 260),
    (700, 481),
    (900, 560),
    (932, 340),
    (1400, 900),
  )

  (tab, window) = (open_on_touch_screen(width, height), window_of(width, height))
  put_story(tab, amorys_in(1950))
  look_at(tab, "Ernest, 28")
  tab.tap("hawk nose")
  tab.tap("See where it went")
  expect_chosen_in_view(tab, window)

  for name in ["Bertha", "Frieda", "Mina"] {
    tab.tap(css(".member[data-name={name}]"))
    expect_chosen_in_view(tab, window)
    for feature in [":first-of-type > :first-child", ":last-of-type > :last-child"] {
      tab.tap(css(".features{feature}"))
      expect tab.count(css("#reach-title")) == 1
      expect_chosen_in_view(tab, window)
    }
  }
}
