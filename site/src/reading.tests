import json
import test_tabs { open_tab, role }
import ./steps { open_save, open_year, residents, stored_save, turn_to }
import ./story/amorys { amorys_in, felix, julius, mabel }

with test_tabs

test "the album and a half-made plan outlast a reload, and two tabs share them" {
  (tab, other) = (open_tab("/"), open_tab("/"))
  turn_to(tab, 1925)
  steps.move(tab, "Mina", "the hill farm")
  steps.move(other, "Bertha", "the hill farm")
  tab.reload()
  expect residents(tab, "farm") == ["Bertha, 63", "Mina, 28"]
  expect residents(other, "farm") == ["Bertha, 63", "Mina, 28"]
}

test "a damaged save gives a fresh album, and says so" {
  tab = open_save("[1, 2")
  expect tab.has_text(role(:alert), "couldn’t be read") and tab.is_enabled("Turn to 1925")
}

test "a save in which someone joins a later arrival gives a fresh album, and is left as it was" {
  // Felix is the one who joined Mabel, and Bea is the one whom they adopted.
  (origin, edited) = each(
    ("\"partner_of\":{mabel}", "\"partner_of\":{julius}"),
    ("\"adopted_by\":[{mabel},{felix}]", "\"adopted_by\":[{mabel},{julius}]"),
  )

  damaged = json.encode(amorys_in(1920)).replace(origin, edited)
  tab = open_save(damaged)
  expect tab.texts(role(:alert)) == ["The saved album couldn’t be read, so this is a fresh one."]
  expect open_year(tab) == 1920 and stored_save(tab) == damaged
}
