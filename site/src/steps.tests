// What a reader does, for the page tests. They use the first album, whose people are in
// story/amorys.tests.
import json
import test_tabs { BoundingBox, BrowserTab, css, open_tab, wait }
import ./story/story { Story }

pub fn turn_to(tab: BrowserTab, year: Int) {
  tab.click("Turn to {year}")
  wait(1s)
}

pub fn move(tab: BrowserTab, name: Str, home: Str) {
  tab.click("Move {name} to another home")
  tab.click("To {home}")
}

pub fn take_up(tab: BrowserTab, name: Str, pursuit: Str) {
  tab.click(css(".resident[data-name={name}] .pursuit"))
  tab.click(css("[data-pursuit={pursuit}]"))
}

pub fn rename(tab: BrowserTab, name: Str, typed: Str) {
  tab.click("Rename {name}")
  tab.type("Name", typed)
  tab.click("Rename")
}

// Presses one of the hopes in someone's row, such as "Adopt".
pub fn hope(tab: BrowserTab, name: Str, label: Str) {
  tab.click(css("[data-name={name}] .hopes button", text: label))
}

// How many marks show this feature on someone's face, in the photographs of the open page.
pub fn marks_on(tab: BrowserTab, name: Str, feature: Str) -> Int {
  tab.count(css(".photos [data-name={name}] [data-feature={feature}]"))
}

pub fn residents(tab: BrowserTab, home: Str) -> List<Text> { tab.texts(css("#home-{home} .name")) }

// The year at which the album lies open.
pub fn open_year(tab: BrowserTab) -> Int {
  [heading] = tab.texts(css(".photos h2")) else panic("one page is open")
  heading.to_int() else panic("its heading is a year")
}

// What's written under the open page's photographs, such as "Bea, 18".
pub fn captions(tab: BrowserTab) -> List<Text> { tab.texts(css(".photos .name")) }

pub fn notes(tab: BrowserTab) -> List<Text> { tab.texts(css(".news li")) }

pub fn caption_button(caption: Str) -> Text { css(".photos .name", text: caption) }

pub fn look_at(tab: BrowserTab, caption: Str) { tab.click(caption_button(caption)) }

// Touches a feature, such as "nose" or "smirk", on someone's face in a reunion photograph.
pub fn touch_feature(tab: BrowserTab, name: Str, feature: Str) {
  tab.click(css(".photos [data-name={name}] .narrow[data-touch={feature}]"))
}

// The expressions that the close-up lists, which come after its three bones.
pub fn worn_in(tab: BrowserTab) -> List<Text> { tab.texts(css(".features button"))[3..] }

// Each picture of the trail that's shown, with its words.
pub fn thread(tab: BrowserTab) -> List<Text> {
  (pictures, notes) = (tab.texts(css(".thread strong")), tab.texts(css(".thread p")))
  List.filled_by(pictures.size, i => "{pictures[i]}. {notes[i]}")
}

const save_key = "story"

pub fn stored_save(tab: BrowserTab) -> Text? { tab.stored(:local, save_key) }

// Saves a story as another tab would. A tab that's frozen, or in the back/forward cache, doesn't
// hear of that.
pub fn put_story(tab: BrowserTab, tale: Story, is_heard: Bool = true) {
  tab.store(:local, save_key, json.encode(tale), is_heard: is_heard)
}

// Opens the page on an album that has been played elsewhere.
pub fn open_story(tale: Story) -> BrowserTab {
  tab = open_tab("/")
  put_story(tab, tale)
  tab
}

// Loads the page with this text as its save, which may be old, edited or damaged.
pub fn open_save(saved: Str) -> BrowserTab {
  tab = open_tab("/")
  tab.store(:local, save_key, saved)
  tab.reload()
  tab
}

pub fn open_on_touch_screen(width: Int, height: Int) -> BrowserTab {
  tab = test_tabs.open_blank_tab()
  tab.add_touch_screen()
  tab.resize(width, height)
  tab.visit("/")
  tab
}

// Chooses someone in the family tree.
pub fn choose_in_tree(tab: BrowserTab, name: Str) { tab.click(css(".member[data-name={name}]")) }

pub fn raised(tab: BrowserTab, name: Str) -> List<Text> {
  choose_in_tree(tab, name)
  tab.texts(css(".raised"))
}

pub fn follow_forward(tab: BrowserTab, name: Str, feature: Str) {
  choose_in_tree(tab, name)
  tab.click(css(".features button", showing: feature))
}

// What the tree says of the feature that's followed.
pub fn reached(tab: BrowserTab) -> List<Text> { tab.texts(css("#reach h3, #reach li")) }

// Those who are lit in the tree, in reading order.
pub fn lit_in_tree(tab: BrowserTab) -> Text { tab.texts(css(".member.reached strong")).join(" ") }

pub fn window_of(width: Int, height: Int) -> BoundingBox {
  BoundingBox { x: 0.0, y: 0.0, width: F64(width), height: F64(height) }
}

pub fn is_inside(inner: BoundingBox, outer: BoundingBox) -> Bool {
  outer.x <= inner.x
    and inner.x + inner.width <= outer.x + outer.width
    and outer.y <= inner.y
    and inner.y + inner.height <= outer.y + outer.height
}
