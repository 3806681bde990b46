// Albums that the page really saved when a child's years all counted toward their latest
// expression. Today's code can't make them again. Both are the Amorys in 1930.
import json
import test_tabs { BrowserTab, css, open_tab, role }
import ./story/story { read_saved }

with test_tabs

// Bea has been at the hill farm since 1920 with Mina, who boxes.
const bea_with_mina: Str = embed "old_saves/bea_with_mina.json"

// Bea has been at the hill farm since 1925 with Leopold. There's one find, and Julius is to sail.
const bea_with_leopold: Str = embed "old_saves/bea_with_leopold.json"

fn open_saved(saved: Str) -> BrowserTab {
  tab = open_tab("/")
  tab.store(:local, "story", saved)
  tab.reload()
  expect tab.texts(role(:alert)) == [] and tab.texts(css(".photos h2")) == ["1930"]
  tab
}

test "an old save is read with nothing changed" {
  saved = each(bea_with_mina, bea_with_leopold)
  expect json.encode(read_saved(saved)) == saved.trim()
}

test "an old save opens with its plan and its finds" {
  tab = open_saved(bea_with_leopold)
  expect tab.is_visible("Julius: sailing")
  tab.click("Things to find")
  expect tab.is_visible("See it again on Mabel, in 1920")
}
