// A tab that's frozen, or in the back/forward cache, doesn't hear what another tab saves.
import json
import test_tabs { BrowserTab, css, open_tab, role }
import ./steps { turn_to }

with test_tabs

fn save_elsewhere(tab: BrowserTab, newer: Story) {
  tab.store(:local, "story", json.encode(newer), is_heard: false)
}

test "a find in an album that has been replaced doesn't cost the reader their new one" {
  tab = open_tab("/")
  for year in [1925, 1930, 1935] { turn_to(tab, year) }
  save_elsewhere(tab, Story(5))

  // Mabel is the spitting image of her father.
  tab.click(css(".photos [data-name=Mabel] [data-touch=nose]"))
  tab.reload()
  expect tab.texts(role(:alert)) == [] and tab.has_text(css(".masthead"), "The Lindqvist album")
}

test "turning to 1925 doesn't live the years to 1930 if another tab got there first" {
  tab = open_tab("/")
  var newer = Story(first_seed)
  newer.turn_page()
  save_elsewhere(tab, newer)
  turn_to(tab, 1925)
  expect tab.texts(css(".photos h2")) == ["1925"]
}
