// A tab that's frozen, or in the back/forward cache, doesn't hear what another tab saves.
import json
import test_tabs { BrowserTab, css, open_tab, role }
import ./steps { residents, turn_to }
import ./story/amorys { amorys_in, bertha, felix, julius, mabel }

with test_tabs

const moved_on = "The album had moved on in another tab, so that choice wasn’t made."

fn save_elsewhere(tab: BrowserTab, newer: Story) {
  tab.store(:local, "story", json.encode(newer), is_heard: false)
}

test "a find in an album that has been replaced doesn't cost the reader their new one" {
  tab = open_tab("/")
  for year in [1925, 1930, 1935] { turn_to(tab, year) }
  save_elsewhere(tab, Story(5))

  // Mabel is the spitting image of her father.
  tab.click(css(".photos [data-name=Mabel] .narrow[data-touch=nose]"))
  tab.reload()
  expect tab.texts(role(:alert)) == [] and tab.has_text(css(".masthead"), "The Lindqvist album")
}

test "turning to 1925 doesn't live the years to 1930 if another tab got there first" {
  tab = open_tab("/")
  save_elsewhere(tab, amorys_in(1925))
  turn_to(tab, 1925)
  expect tab.texts(css(".photos h2")) == ["1925"]
}

test "a tab that has missed a turn says that a move wasn't made, and makes the next one" {
  tab = open_tab("/")
  save_elsewhere(tab, amorys_in(1925))
  steps.move(tab, "Leopold", "the hill farm")
  expect tab.texts(css(".photos h2")) == ["1925"] and residents(tab, "house").has("Leopold, 70")
  expect tab.is_visible(moved_on)

  steps.move(tab, "Leopold", "the hill farm")
  expect residents(tab, "farm") == ["Leopold, 70"] and tab.count(css(".toast")) == 1
}

test "a tab that has only missed a move makes its own choice, and says nothing" {
  tab = open_tab("/")
  var newer = amorys_in(1920)
  newer.plan.move(bertha, :farm)
  save_elsewhere(tab, newer)
  steps.move(tab, "Leopold", "the hill farm")
  expect residents(tab, "farm") == ["Leopold, 65", "Bertha, 58"] and tab.count(css(".toast")) == 0
}

type Press = move | pursuit | rename | suitor | adoption | give_up | find | turn

test "whatever is pressed in a tab that's behind, it catches up and the save stays as it was" {
  set_time_limit(5m)
  newer = if each(true, false) { amorys_in(1925) } else { Story(5) }
  tab = open_tab("/")
  save_elsewhere(tab, newer)

  press = each(Press.all)
  match press {
    :move => steps.move(tab, "Mina", "the hill farm")
    :pursuit => steps.take_up(tab, "Leopold", "sailing")
    :rename => steps.rename(tab, "Mina", "Minnie")
    :suitor => {
      tab.click("Find a partner")
      tab.click(css(".suitor:first-child"))
    }
    :adoption => tab.click(css("[data-name=Mina] .hopes button", text: "Adopt"))
    :give_up => tab.click("Will have a baby")
    :find => tab.click(css(".photos [data-name=Mabel] .narrow[data-touch=nose]"))
    :turn => turn_to(tab, 1925)
  }

  is_unchanged = tab.stored(:local, "story") == json.encode(newer)
  notices = if press == :find { 0 } else { 1 }
  expect is_unchanged and tab.count(css(".toast")) == notices
  expect tab.count(css(".toast"), showing: moved_on) == notices
  expect tab.texts(css(".photos .name")) == open_tab("/").texts(css(".photos .name"))
}

test "a save in which someone joins a later arrival gives a fresh album, and is left as it was" {
  // Felix is the one who joined Mabel, and Bea is the one whom they adopted.
  (origin, edited) = each(
    ("\"partner_of\":{mabel}", "\"partner_of\":{julius}"),
    ("\"adopted_by\":[{mabel},{felix}]", "\"adopted_by\":[{mabel},{julius}]"),
  )

  damaged = json.encode(amorys_in(1920)).replace(origin, edited)
  tab = open_tab("/")
  tab.store(:local, "story", damaged)
  tab.reload()
  expect tab.texts(role(:alert)) == ["The saved album couldn’t be read, so this is a fresh one."]
  expect tab.texts(css(".photos h2")) == ["1920"] and tab.stored(:local, "story") == damaged
}
