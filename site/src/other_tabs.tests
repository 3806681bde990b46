// What a tab does when it has missed what another tab saved.
import json
import test_tabs { css, open_tab, role }
import ./steps {
  captions, hope, move, open_year, put_story, rename, residents, stored_save, take_up,
  touch_feature, turn_to,
}
import ./story/amorys { amorys_in, bea, bertha, leopold }
import ./story/story { Story }

with test_tabs

const moved_on = "The album had moved on in another tab, so that choice wasn’t made."

test "a find in an album that has been replaced doesn't cost the reader their new one" {
  tab = open_tab("/")
  for year in [1925, 1930, 1935] { turn_to(tab, year) }
  put_story(tab, Story(5), is_heard: false)

  // Mabel is the spitting image of her father.
  touch_feature(tab, "Mabel", "nose")
  tab.reload()
  expect tab.texts(role(:alert)) == [] and tab.has_text(css(".masthead"), "The Lindqvist album")
}

test "turning to 1925 doesn't live the years to 1930 if another tab got there first" {
  tab = open_tab("/")
  put_story(tab, amorys_in(1925), is_heard: false)
  turn_to(tab, 1925)
  expect open_year(tab) == 1925
}

test "a tab that has missed a turn says that a move wasn't made, and makes the next one" {
  tab = open_tab("/")
  put_story(tab, amorys_in(1925), is_heard: false)
  move(tab, "Leopold", "the hill farm")
  expect open_year(tab) == 1925 and residents(tab, "house").has("Leopold, 70")
  expect tab.is_visible(moved_on)

  move(tab, "Leopold", "the hill farm")
  expect residents(tab, "farm") == ["Leopold, 70"] and tab.count(css(".toast")) == 1
}

test "a tab that has only missed a move makes its own choice, and says nothing" {
  tab = open_tab("/")
  var newer = amorys_in(1920)
  newer.plan.move(bertha, :farm)
  put_story(tab, newer, is_heard: false)
  move(tab, "Leopold", "the hill farm")
  expect residents(tab, "farm") == ["Leopold, 65", "Bertha, 58"] and tab.count(css(".toast")) == 0
}

type Press = move | pursuit | rename | suitor | adoption | give_up | find | turn

test "whatever is pressed in a tab that's behind, it catches up and the save stays as it was" {
  set_time_limit(5m)
  newer = if each(true, false) { amorys_in(1925) } else { Story(5) }
  tab = open_tab("/")
  put_story(tab, newer, is_heard: false)

  press = each(Press.all)
  match press {
    :move => move(tab, "Mina", "the hill farm")
    :pursuit => take_up(tab, "Leopold", "sailing")
    :rename => rename(tab, "Mina", "Minnie")
    :suitor => {
      tab.click("Find a partner")
      tab.click(css(".suitor:first-child"))
    }
    :adoption => hope(tab, "Mina", "Adopt")
    :give_up => tab.click("Will have a baby")
    :find => touch_feature(tab, "Mabel", "nose")
    :turn => turn_to(tab, 1925)
  }

  is_unchanged = stored_save(tab) == json.encode(newer)
  notices = if press == :find { 0 } else { 1 }
  expect is_unchanged and tab.count(css(".toast")) == notices
  expect tab.count(css(".toast"), showing: moved_on) == notices
  expect captions(tab) == captions(open_tab("/"))
}

test "a tab that has missed a turn catches up, and says that the name wasn't given" {
  tab = open_tab("/")
  newer = amorys_in(1925)
  put_story(tab, newer, is_heard: false)
  rename(tab, "Bea", "Beatrice")
  expect open_year(tab) == 1925 and residents(tab, "flat").has("Bea, 8")
  expect tab.is_visible(moved_on)
  expect stored_save(tab) == json.encode(newer) and tab.count(css("dialog")) == 0
}

// What another tab saves when it renames Leopold and moves Bea.
fn with_otto() -> Story {
  var newer = amorys_in(1920)
  newer.apply(:rename(leopold, "Otto"), newer.stage())
  newer.apply(:move(bea, :house), newer.stage())
  newer
}

test "a tab that has missed a new name can't give it to someone else" {
  tab = open_tab("/")
  tab.click("Rename Bea")
  put_story(tab, with_otto(), is_heard: false)
  saved = stored_save(tab)
  tab.type("Name", "otto")
  tab.click("Rename")
  expect tab.texts(role(:alert)) == ["That name is taken."] and stored_save(tab) == saved
  tab.type("Name", "Ottilie")
  tab.click("Rename")
  expect residents(tab, "house") == ["Otto, 65", "Bertha, 58", "Mina, 23", "Ottilie, 3"]
}

test "a tab that has missed a new name can't choose a suitor by it" {
  tab = open_tab("/")
  hope(tab, "Mina", "Find a partner")
  put_story(tab, with_otto(), is_heard: false)
  tab.click(css(".suitor", showing: "Otto"))
  expect tab.is_visible("Will settle down with Lionel") and residents(tab, "house").has("Otto, 65")
}
