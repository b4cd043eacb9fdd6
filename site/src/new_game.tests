import test_tabs { BrowserTab, css, wait }
import ./helpers { Screen, begin, cart, click_gap, hour_tab, open_page }
import ./picture/layout { Point }

with test_tabs

fn click_twice(tab: BrowserTab, target: Str) {
  tab.hover(target)
  for _ in 0..2 {
    tab.pointer_down()
    tab.pointer_up()
    wait(120ms)
  }
}

test "a double click on Cancel stands no board, and one on a gap still stands it and lifts it" {
  tab = open_page()
  for button in ["Lock the tilt", "New game"] { tab.click(button) }
  click_twice(tab, "Cancel")
  expect cart(tab) == "2 moves left · 5 boards in the cart"
  tab.reload()
  expect cart(tab) == "2 moves left · 5 boards in the cart"
  click_gap(tab, :piazza, "E4", "E5")
  expect cart(tab) == "1 move left · 4 boards in the cart"
  wait(120ms)
  click_gap(tab, :piazza, "E4", "E5")
  expect cart(tab) == "2 moves left · 5 boards in the cart"
}

test "a double click on Cancel or Start doesn't tilt the cone" {
  tab = open_page()
  tab.type("Tilt", "1")
  tab.click("New game")
  click_twice(tab, "Cancel")
  expect tab.value("Tilt") == "1"
  tab.click("New game")
  click_twice(tab, "Start")
  expect tab.is_visible("Cone, pick your spot") and tab.value("Tilt") == "5"
}

fn spot_in(tab: BrowserTab, target: Str, across: F64, down: F64) -> Point {
  box = tab.bounding_box(target)
  Point { x: box.x + box.width * across, y: box.y + box.height * down }
}

fn tap_at(tab: BrowserTab, target: Str, spot: Point) {
  box = tab.bounding_box(target)
  tab.finger_down(target, spot.x - box.x, spot.y - box.y)
  tab.finger_up()
}

// A finger never lands twice on quite the same spot.
fn press_twice(tab: BrowserTab, spot: Point, is_touch: Bool) {
  if is_touch {
    tap_at(tab, css("dialog"), spot)
    wait(120ms)
    tap_at(tab, css("html"), Point { x: spot.x - 9.0, y: spot.y - 6.0 })
  } else {
    box = tab.bounding_box(css("dialog"))
    tab.point_at(css("dialog"), spot.x - box.x, spot.y - box.y)
    tab.double_click(css("dialog"))
  }

  wait(1s)
}

fn shown_and_kept(tab: BrowserTab) -> (Text, Text?) {
  (tab.screen(), tab.stored(:local, "great-cone-game"))
}

test "however a dialog is closed, a second press does nothing to what lay behind it" {
  set_time_limit(180s)
  (is_touch, is_locked) = (each(false, true), each(false, true))
  tab = if is_touch {
    open_page(touch_screen: Screen { width: 1280, height: 800 })
  } else {
    open_page()
  }

  tab.type("Tilt", "2")
  if is_locked { tab.click("Lock the tilt") }

  // A press outside closes a dialog too, and anything may lie there.
  behind = [
    spot_in(tab, css("canvas"), 0.17, 0.54),
    spot_in(tab, css(".controls"), 0.9, 0.5),
    spot_in(tab, css(".go"), 0.9, 0.5),
    spot_in(tab, css(".hint:first-child .small"), 0.5, 0.5),
    spot_in(tab, hour_tab("1 pm"), 0.5, 0.5),
  ]
  var before = shown_and_kept(tab)
  for opener in ["New game", "How to play"] {
    for spot in behind {
      tab.click(opener)
      press_twice(tab, spot, is_touch)
      expect shown_and_kept(tab) == before
    }
  }

  for (opener, closer) in [
    ("New game", "Cancel"), ("How to play", "Back to the square"), ("New game", "Start"),
  ] {
    if closer == "Start" {
      begin(tab, [])
      before = shown_and_kept(tab)
    }

    for (width, height) in [(1280, 800), (1920, 1080), (390, 800), (600, 700), (640, 360)] {
      tab.resize(width, height)
      tab.click(opener)
      tab.hover(closer)
      press_twice(tab, spot_in(tab, closer, 0.5, 0.5), is_touch)
      expect shown_and_kept(tab) == before
    }
  }
}

test "a later click on the same spot is a move again" {
  tab = open_page()
  for button in ["Lock the tilt", "New game", "Cancel"] { tab.click(button) }
  wait(600ms)
  tab.pointer_down()
  tab.pointer_up()
  expect cart(tab) == "1 move left · 4 boards in the cart"
}
