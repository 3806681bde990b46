import json
import test_tabs { css, open_tab, role }
import ./steps {
  captions, hope, open_save, open_year, put_story, residents, stored_save, touch_feature, turn_to,
}
import ./story/amorys { amorys_in, bertha, felix, julius, mabel }

with test_tabs

const moved_on = "The album had moved on in another tab, so that choice wasn’t made."

test "a find in an album that has been replaced doesn't cost the reader their new one" {
  tab = open_tab("/")
  for year in [1925, 1930, 1935] { turn_to(tab, year) }
  put_story(tab, Story(5), is_heard: false)

  // Mabel is the spitting image of her father.
  touch_feature(tab, "Mabel", "nose")
  tab.reload()
  expect tab.texts(role(:alert)) == [] and tab.has_text(css(".masthead"), "The Lindqvist album")
}

test "turning to 1925 doesn't live the years to 1930 if another tab got there first" {
  tab = open_tab("/")
  put_story(tab, amorys_in(1925), is_heard: false)
  turn_to(tab, 1925)
  expect open_year(tab) == 1925
}

test "a tab that has missed a turn says that a move wasn't made, and makes the next one" {
  tab = open_tab("/")
  put_story(tab, amorys_in(1925), is_heard: false)
  steps.move(tab, "Leopold", "the hill farm")
  expect open_year(tab) == 1925 and residents(tab, "house").has("Leopold, 70")
  expect tab.is_visible(moved_on)

  steps.move(tab, "Leopold", "the hill farm")
  expect residents(tab, "farm") == ["Leopold, 70"] and tab.count(css(".toast")) == 1
}

test "a tab that has only missed a move makes its own choice, and says nothing" {
  tab = open_tab("/")
  var newer = amorys_in(1920)
  newer.plan.move(bertha, :farm)
  put_story(tab, newer, is_heard: false)
  steps.move(tab, "Leopold", "the hill farm")
  expect residents(tab, "farm") == ["Leopold, 65", "Bertha, 58"] and tab.count(css(".toast")) == 0
}

type Press = move | pursuit | rename | suitor | adoption | give_up | find | turn

test "whatever is pressed in a tab that's behind, it catches up and the save stays as it was" {
  set_time_limit(5m)
  newer = if each(true, false) { amorys_in(1925) } else { Story(5) }
  tab = open_tab("/")
  put_story(tab, newer, is_heard: false)

  press = each(Press.all)
  match press {
    :move => steps.move(tab, "Mina", "the hill farm")
    :pursuit => steps.take_up(tab, "Leopold", "sailing")
    :rename => steps.rename(tab, "Mina", "Minnie")
    :suitor => {
      tab.click("Find a partner")
      tab.click(css(".suitor:first-child"))
    }
    :adoption => hope(tab, "Mina", "Adopt")
    :give_up => tab.click("Will have a baby")
    :find => touch_feature(tab, "Mabel", "nose")
    :turn => turn_to(tab, 1925)
  }

  is_unchanged = stored_save(tab) == json.encode(newer)
  notices = if press == :find { 0 } else { 1 }
  expect is_unchanged and tab.count(css(".toast")) == notices
  expect tab.count(css(".toast"), showing: moved_on) == notices
  expect captions(tab) == captions(open_tab("/"))
}

test "a save in which someone joins a later arrival gives a fresh album, and is left as it was" {
  // Felix is the one who joined Mabel, and Bea is the one whom they adopted.
  (origin, edited) = each(
    ("\"partner_of\":{mabel}", "\"partner_of\":{julius}"),
    ("\"adopted_by\":[{mabel},{felix}]", "\"adopted_by\":[{mabel},{julius}]"),
  )

  damaged = json.encode(amorys_in(1920)).replace(origin, edited)
  tab = open_save(damaged)
  expect tab.texts(role(:alert)) == ["The saved album couldn’t be read, so this is a fresh one."]
  expect open_year(tab) == 1920 and stored_save(tab) == damaged
}
