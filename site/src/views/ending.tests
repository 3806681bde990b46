import test_tabs { css }
import ../steps { open_story, open_year, turn_to }
import ../story/amorys { amorys_in }
import ../story/playing { played }

with test_tabs

const portrait = "Nobody sat for this portrait. It has what the photographs show most often"

test "a full album ends with its size, and the family's face" {
  set_time_limit(2m)
  tab = open_story(amorys_in(2020))
  expect tab.texts(css("[role=tab]"))[0] == "Next five years"
  turn_to(tab, 2025)
  expect tab.texts(css("[role=tab]"))[0] == "The end"
  expect tab.texts(css(".ending :is(h2, p)")) == [
    "The album is full. It holds 27 people and 135 years.",
    "The Amory face",
    "{portrait}: the hawk nose, the round jaw, the sloping brows and the grin.",
  ]
}

test "a family that dies out has its ending early" {
  set_time_limit(2m)
  tab = open_story(played(84, []))
  expect open_year(tab) == 2010 and tab.is_disabled("Later page")
  expect tab.texts(css("[role=tab]"))[0] == "The end"
  expect tab.texts(css(".ending :is(h2, p)")) == [
    "Nobody is left to photograph. It holds 16 people and 120 years.",
    "The Marlowe face",
    "{portrait}: the hawk nose, the pointed jaw, the arched brows and the grin.",
  ]
}
