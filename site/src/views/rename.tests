import test_tabs { BrowserTab, css, open_tab, role }
import ../steps {
  captions, follow_forward, hope, look_at, notes, open_save, raised, reached, rename, residents,
  stored_save, thread, turn_to,
}

with test_tabs

const blank_or_too_long = "A name needs 1 to 12 characters."
const taken = "That name is taken."

fn notes_on_names(tab: BrowserTab) -> List<Text> { notes(tab).filter(it => it.contains("goes by")) }

// What the reader is told of this name, before they give up on it.
fn refusal(tab: BrowserTab, name: Str, typed: Str) -> List<Text> {
  rename(tab, name, typed)
  told = tab.texts(role(:alert))
  tab.click("Cancel")
  told
}

test "a new name is in the planner at once, and in the album from the next page on" {
  set_time_limit(2m)
  tab = open_tab("/")
  rename(tab, "Bea", "  Beatrice ")
  expect residents(tab, "flat") == ["Mabel, 33", "Felix, 32", "Beatrice, 3"]
  tab.reload()
  expect residents(tab, "flat").has("Beatrice, 3") and captions(tab).has("Bea, 3")

  turn_to(tab, 1925)
  expect captions(tab).has("Beatrice, 8") and notes_on_names(tab) == ["Bea now goes by Beatrice."]
  tab.click("Family tree")
  expect tab.attribute(css(".tie-adoption[data-to=Beatrice]"), "data-from") == "Mabel and Felix"
  expect tab.texts(css(".member strong")).has("Beatrice")
  tab.click("Close the tree")
  turn_to(tab, 1930)
  expect captions(tab).has("Beatrice, 13") and notes_on_names(tab) == []
}

test "relations, notes, trails and the tree all use a parent's new name" {
  set_time_limit(2m)
  tab = open_tab("/")
  rename(tab, "Felix", "Max")
  expect tab.texts(css("[data-name=Bea] .relation")) == ["adopted daughter of Mabel and Max"]
  turn_to(tab, 1925)
  expect tab.is_visible("Mabel and Max adopted baby Desmond in 1924.")
  for year in [1930, 1935] { turn_to(tab, year) }

  look_at(tab, "Bea, 18")
  expect tab.has_text(css("#close-up"), "daughter of Mabel and Max, born 1917")
  tab.click("smirk, 15 years")
  expect thread(tab) == [
    "Bea at 18, in 1935. Copied it from Max, growing up at the attic flat.",
    "Max at 47, in 1935. Copied it from nobody in this album.",
    "Max at 27, in 1915. It began here, with years of writing satire.",
  ]

  tab.click("Family tree")
  expect raised(tab, "Bea") == ["Raised by Max and Mabel."]
  follow_forward(tab, "Bea", "smirk")
  expect reached(tab) == ["Max’s smirk has reached 2 others.", "Bea, from Max", "Desmond, from Max"]
}

test "a row's dialogs ask by the new name, while the close-up keeps the old one" {
  tab = open_tab("/")
  rename(tab, "Mina", "Minnie")
  hope(tab, "Minnie", "Find a partner")
  expect tab.texts(css("dialog h2")) == ["Who will Minnie settle down with?"]
  tab.click("Close")
  tab.click("Minnie: growing orchids")
  expect tab.texts(css("dialog h2")) == ["How will Minnie spend the next five years?"]
  tab.click("Close")
  look_at(tab, "Mina, 23")
  expect tab.texts(css("#close-up h2")) == ["Mina, 23"]
}

test "the list of years that are already lived has the names that they were lived under" {
  tab = open_tab("/")
  rename(tab, "Felix", "Max")
  turn_to(tab, 1925)
  tab.click("1920")
  expect captions(tab).has("Felix, 32") and tab.texts(css(".sheet h2")) == ["1920 to 1925"]
  expect tab.texts(css("#lived-flat li")).has("Max was writing satire with a smirk")
  tab.click("1915")
  expect tab.texts(css("#lived-flat li")).has("Felix was writing satire with a smirk")
}

// The words of the page of 1920: its photograph and notes, a close-up with its trail, and its tree.
fn words_of_1920(tab: BrowserTab) -> List<Text> {
  tab.click("1920")
  look_at(tab, "Bea, 3")
  tab.click("smirk, 3 years")
  var words = tab.texts(css(".photos, #close-up, .thread, .others"))
  tab.click("See where it went")
  words.append(tab.texts(css("#tree")))
  tab.click("Close the tree")
  tab.click("Next five years")
  words
}

test "the page that was open keeps its names, before the turn and after it" {
  set_time_limit(2m)
  tab = open_tab("/")
  at_first = words_of_1920(tab)
  expect at_first.count(it => it.contains("Felix")) == 4
  for (name, typed) in [("Felix", "Max"), ("Bea", "Trixie"), ("Rosa", "Rose")] {
    rename(tab, name, typed)
  }

  expect words_of_1920(tab) == at_first
  turn_to(tab, 1925)
  expect words_of_1920(tab) == at_first
}

test "a name that's refused or cancelled changes nothing, and the reader can try again" {
  set_time_limit(2m)
  tab = open_tab("/")
  hope(tab, "Mina", "Find a partner")
  tab.click(css(".suitor", showing: "Otto"))
  saved = stored_save(tab)

  tab.click("Rename Bea")
  expect tab.value("Name") == "Bea"
  for (typed, told) in [
    ("", blank_or_too_long),
    ("   ", blank_or_too_long),
    ("Wilhelminette", blank_or_too_long),
    ("rosa", taken),
    ("Otto", taken),
  ] {
    tab.type("Name", typed)
    expect tab.texts(role(:alert)) == []
    tab.click("Rename")
    expect tab.texts(role(:alert)) == [told]
      and tab.value("Name") == typed
      and tab.is_focused("Name")
  }

  tab.type("Name", "Trixie")
  tab.click("Cancel")
  expect stored_save(tab) == saved and residents(tab, "flat").has("Bea, 3")

  var present = "Bea"
  for typed in ["Zoë", "Mary-Ann O’B", "<b>Al</b>"] {
    tab.click("Rename {present}")
    expect tab.value("Name") == present
    tab.type("Name", typed)
    tab.click("Rename")
    expect residents(tab, "flat").has("{typed}, 3") and tab.count(css("dialog, .resident b")) == 0
    present = typed
  }
}

test "a name with nothing to see is refused" {
  set_time_limit(2m)
  tab = open_tab("/")
  for typed in ["\u{200b}", "\u{3164}", "\u{2800}", "\u{fe0f}", "\u{202e}", "\u{200b} \u{200b}"] {
    expect refusal(tab, "Bea", typed) == [blank_or_too_long] and stored_save(tab) is none
  }
}

test "a taken name stays taken, whatever its unseen characters, spaces and apostrophes" {
  set_time_limit(2m)
  tab = open_tab("/")
  for typed in ["Rosa\u{200b}", "\u{200e}rosa", "Ro\u{ad}sa"] {
    expect refusal(tab, "Bea", typed) == [taken]
  }

  rename(tab, "Bea", "Mary Ann")
  for typed in ["Mary\u{a0}Ann", "Mary  Ann"] { expect refusal(tab, "Mina", typed) == [taken] }
  rename(tab, "Mina", "MaryAnn")
  rename(tab, "Felix", "O'Neil")
  expect refusal(tab, "Julius", "O’Neil") == [taken]

  rename(tab, "Leopold", "Otto\u{200b}")
  hope(tab, "MaryAnn", "Find a partner")
  offered = tab.texts(css(".suitor strong"))
  expect offered.size == 6 and not offered.any(it => it.starts_with("Otto"))
}

test "a mark that sets the direction of text is dropped, and the rest is kept as typed" {
  set_time_limit(2m)
  tab = open_tab("/")
  rename(tab, "Felix", "\u{202e}Max")
  expect residents(tab, "flat").has("Max, 32")
  (family, heart) = ("👩\u{200d}👩\u{200d}👧", "❤\u{fe0f}")
  for (name, typed) in [("Bea", family), ("Mina", heart), ("Rosa", "שרה")] {
    rename(tab, name, typed)
  }

  turn_to(tab, 1925)
  for it in ["Max, 37", "{family}, 8", "{heart}, 28", "שרה, 34"] { expect captions(tab).has(it) }
  expect tab.is_visible("Mabel and Max adopted baby Desmond in 1924.")
}

test "a refusal doesn't replace a save that can't be read" {
  tab = open_save("[1, 2")
  expect refusal(tab, "Bea", "Rosa").has(taken) and stored_save(tab) == "[1, 2"
}

test "only the last name before a turn counts, and a name stays its owner's, even in death" {
  set_time_limit(2m)
  tab = open_tab("/")
  for (name, typed) in [("Bea", "Trixie"), ("Trixie", "Bea"), ("Mina", "Trixie")] {
    rename(tab, name, typed)
  }

  turn_to(tab, 1925)
  expect notes_on_names(tab) == ["Mina now goes by Trixie."]
    and refusal(tab, "Rosa", "Mina") == [taken]
  rename(tab, "Trixie", "Mina")
  expect residents(tab, "house").has("Mina, 28")
  for year in 1930..=1945 by 5 { turn_to(tab, year) }
  expect refusal(tab, "Ernest", "Leopold") == [taken]
}

// Every stroke of someone in the open page's photographs.
fn strokes(tab: BrowserTab, name: Str) -> List<Text?> {
  figure = ".photos [data-name={name}] > .figure > path"
  List
    .filled_by(tab.count(css(figure)), i => css("{figure}:nth-of-type({i + 1})"))
    .flat_map(path => [tab.attribute(path, "d"), tab.attribute(path, "fill")])
}

test "suitors and babies leave a given name alone, and keep their faces" {
  set_time_limit(2m)
  (tab, plain) = (open_tab("/"), open_tab("/", browser: "other"))
  rename(tab, "Leopold", "Otto")
  rename(tab, "Bea", "desmond")
  hope(tab, "Mina", "Find a partner")
  offered = tab.texts(css(".suitor strong"))
  expect offered.size == 6 and not offered.any(it => it.starts_with("Otto"))
  tab.click("Close")

  for it in [tab, plain] { turn_to(it, 1925) }
  expect plain.is_visible("Mabel and Felix adopted baby Desmond in 1924.")
  expect tab.is_visible("Mabel and Felix adopted baby Cyril in 1924.")
  expect strokes(tab, "Cyril").size > 20 and strokes(tab, "Cyril") == strokes(plain, "Desmond")
}

test "someone can be renamed, or left alone, by keyboard" {
  tab = open_tab("/")
  tab.press_in("Rename Bea", "enter")
  expect tab.is_focused("Name")
  tab.type("Name", "Trixie")
  tab.press("escape")
  expect tab.is_focused("Rename Bea") and stored_save(tab) is none

  tab.press("space")
  tab.type("Name", "Bea")
  for key in ["space", "J", "enter"] { tab.press(key) }
  expect residents(tab, "flat").has("Bea J, 3") and tab.is_focused("Rename Bea J")
}
