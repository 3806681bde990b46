import test_tabs { BrowserTab, css, open_tab }
import ../steps { captions, move, notes, take_up, turn_to }

with test_tabs

test "the notes tell what happened in the five years" {
  tab = open_tab("/")
  expect notes(tab) == [
    "Rosa settled down with Julius.",
    "Mabel and Felix adopted baby Bea in 1917.",
    "Rosa moved to the harbor cottage.",
    "Mina started growing orchids.",
  ]
  tab.click("1905")
  expect notes(tab) == ["Bertha started stargazing.", "Mina’s grin has turned into a grimace."]
  tab.click("1895")
  expect notes(tab) == ["Rosa was born to Bertha and Leopold in 1891."]
}

test "someone's last photograph says so, and they're in no later one" {
  tab = open_tab("/")
  for year in 1925..=1940 by 5 { turn_to(tab, year) }
  expect notes(tab).has("This is the last photograph of Leopold, who died that winter at 85.")
  expect tab.count(css(".photos [data-name=Leopold]")) == 1
    and tab.count(css(".resident[data-name=Leopold]")) == 0
  turn_to(tab, 1945)
  expect tab.count(css("[data-name=Leopold]")) == 0
}

// Everything that's written on the open page.
fn writing(tab: BrowserTab) -> List<Text> {
  tab.texts(css(".photos :is(h2, figcaption strong, .names small, .name)")) + notes(tab)
}

fn strokes_in(tab: BrowserTab, parent: Str) -> List<Text?> {
  var seen = List<Text?>()
  for i in 1..=tab.count(css("{parent} > path")) {
    for name in ["d", "fill", "stroke", "stroke-width", "opacity", "transform"] {
      seen.push(tab.attribute(css("{parent} > path:nth-of-type({i})"), name))
    }
  }

  expect seen.size > 0 and seen.count(it => it is none) <= seen.size / 6
  seen
}

// The writing, where each person stands, and every stroke of the people and the scenery.
fn appearance(tab: BrowserTab) -> List<Text?> {
  var seen = List<Text?>()
  for text in writing(tab) { seen.push(text) }
  for i in 1..=tab.count(css(".photos figure")) {
    print = ".photos figure:nth-of-type({i}) svg"
    seen.append(strokes_in(tab, print))
    for place in 1..=tab.count(css("{print} > g")) {
      seen.push(tab.attribute(css("{print} > g:nth-of-type({place})"), "transform"))
      seen.append(strokes_in(tab, "{print} > g:nth-of-type({place}) > .figure"))
    }
  }

  seen
}

test "every page reads in 2025 as it did when it was new, and each age fits its year" {
  set_time_limit(10m)
  tab = open_tab("/")
  var when_new = Map<Int, List<Text>>(), births = Map<Text, Int>()
  for year in 1890..=2025 by 5 {
    if year <= 1920 { tab.click("{year}") } else { turn_to(tab, year) }
    when_new[year] = writing(tab)
    for caption in captions(tab) {
      (name, age) = caption.cut_text(", ")
      born = year - (age?.to_int() else panic("a caption has an age"))
      if not births.has(name) { births[name] = born }
      expect births.get(name) == born
    }
  }

  expect births.get("Leopold") == 1855 and births.get("Bea") == 1917
  tab.reload()
  for year, written in when_new {
    tab.click("{year}")
    expect written[0] == "{year}" and writing(tab) == written
  }
}

test "households are drawn in 2025 just as they were when their page was new" {
  set_time_limit(10m)
  tab = open_tab("/")
  tab.click("1890")
  first = appearance(tab)
  tab.click("1920")
  turn_to(tab, 1925)
  households = appearance(tab)

  for year in 1930..=2025 by 5 { turn_to(tab, year) }
  tab.click("1925")
  expect appearance(tab) == households
  tab.reload()
  tab.click("1890")
  expect appearance(tab) == first
}

test "an earlier page looks the same after later years have been lived" {
  set_time_limit(10m)
  tab = open_tab("/")
  at_first = appearance(tab)
  expect at_first.size > 8 * 100
  take_up(tab, "Leopold", "sailing")
  move(tab, "Leopold", "the hill farm")
  turn_to(tab, 1925)
  expect appearance(tab) != at_first
  tab.reload()
  tab.click("1920")
  expect appearance(tab) == at_first
}

test "a caption names each row, and its people from left to right" {
  tab = open_tab("/")
  expect tab.texts(css(".names small")) == ["Back", "Front"]
  noses = captions(tab).map(
    caption => tab.bounding_box(css(".photos [data-name={caption.cut(',').0}] [data-feature=nose]"))
  )
  expect noses.size == 8
  for i in [1, 2, 3, 5, 6, 7] { expect noses[i - 1].x < noses[i].x }
  for i in 0..4 { expect noses[i].y + 50.0 < noses[i + 4].y }
}
