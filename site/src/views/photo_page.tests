import test_tabs { BrowserTab, css, open_tab }
import ../steps { move, take_up, turn_to }

with test_tabs

fn notes(tab: BrowserTab) -> List<Text> { tab.texts(css(".news li")) }

test "the notes tell what happened in the five years" {
  tab = open_tab("/")
  expect notes(tab) == [
    "Rosa settled down with Julius.",
    "Mabel and Felix adopted baby Bea in 1917.",
    "Rosa moved to the harbor cottage.",
    "Mina started growing orchids.",
  ]
  tab.click("1905")
  expect notes(tab) == ["Bertha started stargazing.", "Mina’s grin has turned into a grimace."]
  tab.click("1895")
  expect notes(tab) == ["Rosa was born to Bertha and Leopold in 1891."]
}

test "someone's last photograph says so, and they're in no later one" {
  tab = open_tab("/")
  for year in 1925..=1940 by 5 { turn_to(tab, year) }
  expect notes(tab).has("This is the last photograph of Leopold, who died that winter at 85.")
  expect tab.count(css(".photos [data-name=Leopold]")) == 1
    and tab.count(css(".resident[data-name=Leopold]")) == 0
  turn_to(tab, 1945)
  expect tab.count(css("[data-name=Leopold]")) == 0
}

// The captions, the notes, and every stroke of Leopold.
fn appearance(tab: BrowserTab) -> List<Text> {
  var seen = tab.texts(css(".photos .name")) + notes(tab)
  for i in 1..=tab.count(css(".photos [data-name=Leopold] .figure > path")) {
    for name in ["d", "fill", "opacity"] {
      seen.push(
        tab.attribute(css(".photos [data-name=Leopold] .figure > path:nth-of-type({i})"), name)
          else panic("no {name}")
      )
    }
  }

  seen
}

test "an earlier page looks the same after later years have been lived" {
  set_time_limit(2m)
  tab = open_tab("/")
  at_first = appearance(tab)
  expect at_first.size > 100
  take_up(tab, "Leopold", "sailing")
  move(tab, "Leopold", "the hill farm")
  turn_to(tab, 1925)
  expect appearance(tab) != at_first
  tab.reload()
  tab.click("1920")
  expect appearance(tab) == at_first
}

test "a caption names each row, and its people from left to right" {
  tab = open_tab("/")
  expect tab.texts(css(".names small")) == ["Back", "Front"]
  noses = tab.texts(css(".photos .name")).map(
    caption => tab.bounding_box(css(".photos [data-name={caption.cut(',').0}] [data-feature=nose]"))
  )
  expect noses.size == 8
  for i in [1, 2, 3, 5, 6, 7] { expect noses[i - 1].x < noses[i].x }
  for i in 0..4 { expect noses[i].y + 50.0 < noses[i + 4].y }
}
