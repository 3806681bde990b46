import test_tabs { BrowserTab, css, open_tab }
import ../steps { amorys_in, crowded_amorys, hope, open_story, turn_to }

with test_tabs

// The names in each row, from left to right.
fn rows(tab: BrowserTab) -> List<Text> {
  List
    .filled_by(8, row => tab.texts(css(".member[data-row='{row}'] strong")).join(" "))
    .filter(it => not it.is_empty())
}

// Who is at the other end of someone's line, if it's of this kind.
fn tie(tab: BrowserTab, name: Str, bond: Str) -> Text? {
  tab.attribute(css(".tie-{bond}[data-to={name}]"), "data-from")
}

fn dates_of(tab: BrowserTab, name: Str) -> Text {
  tab.texts(css(".member[data-name={name}] .dates")).join("")
}

test "the tree of 1920 has eight people in three rows, and that of 1890 has three" {
  set_time_limit(2m)
  tab = open_story(amorys_in(each(1920, 2025)))
  tab.click("Family tree")
  tab.click("1920")
  expect rows(tab) == ["Leopold Bertha", "Mabel Felix Rosa Julius Mina", "Bea"]
  expect tie(tab, "Felix", "partners") == "Mabel" and tie(tab, "Julius", "partners") == "Rosa"
  expect tie(tab, "Mina", "birth") == "Bertha and Leopold"
  expect tie(tab, "Bea", "adoption") == "Mabel and Felix" and tab.count(css(".tie")) == 7
  expect tab.texts(css(".key li"))[..3] == ["Partners", "Birth", "Adoption"]
  tab.click("1890")
  expect rows(tab) == ["Leopold Bertha", "Mabel"]
}

test "the dead stay in the tree, with a year of death from their last photograph on" {
  tab = open_story(amorys_in(1950))
  tab.click("Family tree")
  expect tab.count(css(".member")) == 14 and rows(tab).size == 4
  expect dates_of(tab, "Leopold") == "1855–1940" and dates_of(tab, "Bertha") == "1862–1950"
  tab.click("1940")
  expect dates_of(tab, "Leopold") == "1855–1940" and dates_of(tab, "Bertha") == "born 1862"
  tab.click("1935")
  expect dates_of(tab, "Leopold") == "born 1855"
}

test "the tree of 2025 has 27 people in six rows" {
  tab = open_story(amorys_in(2025))
  tab.click("Family tree")
  expect tab.count(css(".member")) == 27 and rows(tab).size == 6
}

test "a child who was adopted by one person still hangs from them alone once they have a partner" {
  set_time_limit(2m)
  tab = open_tab("/")
  hope(tab, "Mina", "Adopt")
  turn_to(tab, 1925)
  hope(tab, "Mina", "Find a partner")
  tab.click(css(".suitor:last-child"))
  turn_to(tab, 1930)
  tab.click("Family tree")
  expect tab.count(css(".tie-partners[data-from=Mina]")) == 1
  expect tab.count(css(".tie-adoption[data-from=Mina]")) == 1
}

test "the tree stays open until it's closed, and the focus goes there and back" {
  tab = open_tab("/")
  tab.press_in("Family tree", "enter")
  expect tab.is_focused(css("#tree")) and tab.count(css(".photos")) == 0
  tab.click("Earlier page")
  expect tab.is_visible("The family in 1915")
  tab.press_in("Close the tree", each("enter", "escape"))
  expect tab.count(css("#tree")) == 0 and tab.texts(css(".photos h2")) == ["1915"]
  expect tab.is_focused("Family tree")
}

test "no portraits or names overlap in a crowded tree, on a desk or a phone" {
  set_time_limit(5m)
  tab = open_story(crowded_amorys())
  tab.resize(each(1400, 390), 800)
  tab.click("Family tree")
  expect not tab.overflows_horizontally(css("html"))
  expect tab.bounding_box(css(".frame")).width >= tab.bounding_box(css(".book")).width - 20.0

  boxes = tab.bounding_boxes(css(".member > *"))
  expect boxes.size == 37 * 3
  for i, box in boxes {
    expect box.height >= 13.0 and not boxes[..i].any(other => other.overlaps(box))
  }
}
