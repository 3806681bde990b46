import test_tabs { css, open_tab }
import ./steps { captions, follow_forward, look_at, open_year, reached }

with test_tabs

test "the close-up and the tree each remember their own choice" {
  set_time_limit(2m)
  tab = open_tab("/")
  look_at(tab, "Bea, 3")
  tab.click("smirk, 3 years")
  tab.click("Family tree")
  expect tab.count(css(".member[aria-pressed=true], #close-up")) == 0
  follow_forward(tab, "Leopold", "nose")
  expect tab.count(css(".member[aria-pressed=true]")) == 1
  tab.click("Close the tree")
  expect tab.is_visible("Following Bea’s smirk")

  tab.click("Next five years")
  tab.click("Look closer")
  expect tab.is_visible("Touch a face in the photograph")
  tab.click("Family tree")
  expect reached(tab)[0] == "Leopold’s nose has reached 2 others."
}

test "starting another album in a second tab clears the face and the feature" {
  (tab, other) = (open_tab("/"), open_tab("/"))
  look_at(tab, "Bea, 3")
  tab.click("smirk, 3 years")
  expect tab.count(css(".lit")) > 0 and tab.has_text(css(".masthead"), "The Amory album")

  other.click("Start another album")
  other.click("Start again")
  expect open_year(tab) == 1920
  expect captions(tab) == captions(other)
  expect not captions(tab).has("Bea, 3")
  expect tab.is_visible("Touch a face in the photograph") and tab.count(css(".lit")) == 0
}
