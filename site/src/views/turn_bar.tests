import test_tabs { BoundingBox, BrowserTab, css, open_tab, wait }
import ../steps { look_at, open_on_touch_screen, open_year, stored_save }

with test_tabs

test "a double click turns one page" {
  tab = open_tab("/")
  tab.double_click(css(".sheet-footer button"))
  wait(2s)
  expect open_year(tab) == 1925
}

test "a second press of the turn button, or of its key, turns a page only after 0.7 seconds" {
  (pause, year) = each((650ms, 1925), (750ms, 1930))
  is_key = each(false, true)
  tab = open_tab("/")
  for button in ["Turn to 1925", "Turn to 1930"] {
    if is_key { tab.press_in(button, "enter") } else { tab.click(button) }
    wait(pause)
  }

  expect open_year(tab) == year
}

test "the leaf is in the air for the same 0.7 seconds" {
  tab = open_tab("/")
  tab.click("Turn to 1925")
  wait(650ms)
  expect tab.attribute(css(".turning-leaf"), "style")?.contains("animation-duration: 700ms") == true
  wait(100ms)
  expect tab.count(css(".turning-leaf")) == 0
}

data Spot { x: F64, y: F64 }

fn middle(box: BoundingBox) -> Spot {
  Spot { x: box.x + box.width / 2.0, y: box.y + box.height / 2.0 }
}

// Presses whatever is at this spot of the window.
fn press_at(tab: BrowserTab, spot: Spot, is_touch: Bool, held: Duration = 0s) {
  top = css(if tab.count(css("dialog[open]")) > 0 { "dialog[open]" } else { "html" })
  (x, y) = (spot.x - tab.bounding_box(top).x, spot.y - tab.bounding_box(top).y)
  if is_touch {
    tab.finger_down(top, x, y)
    wait(held)
    tab.finger_up()
  } else {
    tab.point_at(top, x, y)
    tab.pointer_down()
    wait(held)
    tab.pointer_up()
  }
}

test "a second press on the way back to the latest page doesn't turn it" {
  set_time_limit(2m)
  is_touch = each(false, true)
  tab = if is_touch { open_on_touch_screen(390, 800) } else { open_tab("/") }
  if not is_touch { tab.resize(1400, 900) }
  tab.click("1905")
  tab.focus("Return to 1920")
  spot = middle(tab.bounding_box("Return to 1920"))
  press_at(tab, spot, is_touch)
  wait(each(400ms, 600ms, 900ms))
  press_at(tab, spot, is_touch)
  expect open_year(tab) == 1920 and stored_save(tab) is none

  wait(2s)
  press_at(tab, middle(tab.bounding_box("Turn to 1925")), is_touch)
  expect open_year(tab) == 1925
}

// All that a press can take away from where the turn button is.
type Cover = earlier_page | pursuits | suitors | new_name | notice

test "whatever a press uncovers the turn button from, only a press a second later turns the page" {
  set_time_limit(5m)
  tab = open_on_touch_screen(390, 800)
  tab.focus("Rename Mina")
  var spot = middle(tab.bounding_box("Turn to 1925"))
  match each(Cover.all) {
    :earlier_page => {
      tab.click("1905")
      tab.focus("Return to 1920")
      spot = middle(tab.bounding_box("Return to 1920"))
    }
    :pursuits => tab.click("Mabel: clowning")
    :suitors => tab.click("Find a partner")
    :new_name => tab.click("Rename Mina")
    :notice => {
      look_at(tab, "Mabel, 33")
      tab.click("hawk nose")
      tab.click("Next five years")
      tab.focus("Rename Mina")
      cross = tab.bounding_box(css(".toast button"))
      spot = Spot { ..middle(cross), y: cross.y + cross.height - 3.0 }
    }
  }

  // The second press is a little to one side, and only ends once the second is over.
  is_touch = each(false, true)
  press_at(tab, spot, is_touch)
  wait(900ms)
  press_at(tab, Spot { ..spot, x: spot.x - 4.0 }, is_touch, held: 150ms)
  expect open_year(tab) == 1920
  press_at(tab, spot, is_touch)
  expect open_year(tab) == 1925
}

test "the page turns at once after a press elsewhere, or by keyboard" {
  tab = open_tab("/")
  tab.click("1905")
  if each(true, false) {
    tab.click("1920")
    tab.click("Turn to 1925")
  } else {
    tab.click("Return to 1920")
    tab.press_in("Turn to 1925", "enter")
  }

  expect open_year(tab) == 1925
}
