// How names are laid out, in every view that shows them, however wide or odd they are.
import test_tabs { BrowserTab, css, open_tab }
import ../steps {
  caption_button, is_inside, look_at, open_on_touch_screen, open_story, put_story, rename,
  residents, turn_to, window_of,
}
import ../story/amorys { amorys_in, bea, felix }

with test_tabs

test "an age comes after its name on the screen, whichever way the name runs" {
  set_time_limit(2m)

  // Only an old save can have the last of these.
  name = each("שרה", "علي 2", "\u{202e}Max")
  var tale = amorys_in(1920)
  if edit tale.plan.choice(felix) is some(choice) { choice.goes_by = name }
  tale.turn_page()
  tab = open_story(tale)
  for part in [".resident .name", ".photos .name", "#close-up h2"] {
    if part == "#close-up h2" { look_at(tab, "{name}, 37") }
    expect tab.bounding_box(css("{part} > *", text: name)).x
      == tab.bounding_box(css(part, text: "{name}, 37")).x
  }
}

test "a name keeps its small first letter and its spaces, wherever it's shown" {
  set_time_limit(2m)
  tab = open_tab("/")
  rename(tab, "Leopold", "i          i")
  rename(tab, "Mina", "i j")
  turn_to(tab, 1925)
  for part in [".resident[data-name^=i] bdi", ".photos figure:first-child .name"] {
    names = tab.texts(css(part))
    widths = tab.bounding_boxes(css(part)).map(it => it.width)
    spaced = List.filled_by(names.size, i => i).filter(i => names[i].starts_with("i "))
    expect spaced.size == 2 and (widths[spaced[0]] - widths[spaced[1]]).abs() > 20.0
  }

  look_at(tab, "Bertha, 63")
  expect tab.has_text(css("#close-up"), "i’s partner")
    and tab.count(css("#close-up .sentence")) == 0
  look_at(tab, "Rosa, 34")
  expect tab.count(css("#close-up .sentence")) == 1
}

test "someone can be renamed on a phone, and the widest name fits it" {
  set_time_limit(2m)
  tab = open_on_touch_screen(360, 740)
  window = window_of(360, 740)
  widest = "W".repeat(12)
  tab.tap("Rename Leopold")
  expect is_inside(tab.bounding_box(css("dialog")), window)
  tab.type("Name", widest)
  tab.tap("Rename")
  expect residents(tab, "house")[0] == "{widest}, 65"
    and not tab.overflows_horizontally(css("html"))
  turn_to(tab, 1925)
  look_at(tab, "{widest}, 70")
  expect not tab.overflows_horizontally(css("html"))
}

test "twelve flowers and twelve Ws fit a small phone" {
  set_time_limit(5m)
  (tab, window) = (open_on_touch_screen(320, 568), window_of(320, 568))
  (flowers, letters) = ("🌸".repeat(12), "W".repeat(12))
  for (name, typed, age) in [("Bea", flowers, 3), ("Felix", letters, 32)] {
    rename(tab, name, typed)
    expect is_inside(tab.bounding_box(css(".resident .name", text: "{typed}, {age}")), window)
    expect is_inside(tab.bounding_box("Turn to 1925"), window)
    expect not tab.overflows_horizontally(css("html, .resident .heading"))
  }

  for year in [1925, 1930, 1935] { turn_to(tab, year) }
  expect not tab.overflows_horizontally(css("html"))
  look_at(tab, "{flowers}, 18")
  for target in ["smirk, 15 years", "See where it went"] {
    tab.tap(target)
    expect not tab.overflows_horizontally(css("html"))
  }

  expect tab.texts(css("#chosen h2")) == ["{flowers}, 18"]
}

// Nothing that holds words is narrower than they are, and so nothing scrolls sideways to show them.
fn expect_words_fit(tab: BrowserTab) {
  expect not tab.overflows_horizontally(
    css("html, dialog[open], .photos, .sheet, :is(.photos, .sheet) :is(h2, h3, p, li, button)")
  )
}

test "with the widest names for everyone, every screen's words fit it" {
  set_time_limit(10m)
  (letter, width) = each(("🌸", 320), ("W", 320), ("‱", 320), ("‱", 901))
  names = List.filled_by(8, id => "{letter.repeat(11)}{id}")
  var tale = amorys_in(1920)
  for id, name in names { tale.apply(:rename(id, name), tale.stage()) }
  for _ in 0..3 { tale.turn_page() }
  tab = open_on_touch_screen(width, 568)
  put_story(tab, tale)
  hers = names[bea]

  for target in [
    "1925",
    "1935",
    "Rename {hers}",
    "Cancel",
    css(".resident[data-name='{hers}'] .pursuit"),
    "Close",
    css("[data-name='{hers}'] .hopes button", text: "Find a partner"),
    css(".suitor:first-child"),
    caption_button("{hers}, 18"),
    "smirk, 15 years",
    "See where it went",
  ] {
    tab.tap(target)
    expect_words_fit(tab)
  }

  expect not tab.overflows_horizontally(css(".member, .member strong"))
}

test "one character that's wider than a phone leaves the page its width, and the age in view" {
  set_time_limit(2m)
  (tab, window) = (open_on_touch_screen(320, 568), window_of(320, 568))
  chain = "🌸\u{200d}".repeat(30) + "🌸"
  rename(tab, "Felix", chain)
  expect is_inside(tab.bounding_box(css(".resident .name", text: "{chain}, 32")), window)
  turn_to(tab, 1925)
  for target in ["Next five years", caption_button("{chain}, 37"), "Family tree"] {
    tab.tap(target)
    expect not tab.overflows_horizontally(css("html"))
  }
}

test "the tree shows all of a long name, within its column" {
  set_time_limit(2m)
  var tale = amorys_in(1920)
  names = ["WWWWWWWWWWWW", "Mary-Ann O’B", "Wilhelminett", "MMMMMM", "ALEXANDRINA", "W WWWWWWWW W"]
  for id, name in names { tale.apply(:rename(id, name), tale.stage()) }
  tale.turn_page()
  tab = open_story(tale)
  tab.resize(each(1400, 390), 800)
  tab.click("Family tree")
  for id, name in names {
    tab.click(css("#member-{id}"))
    label = css("#member-{id} strong")
    expect tab.texts(label) == [name] and not tab.overflows_horizontally(label)
    expect is_inside(tab.bounding_box(label), tab.bounding_box(css("#member-{id}")))
  }
}
