import test_tabs { BrowserTab, css, wait }
import ./helpers {
  Screen, begin, cart, click_gaps, hour_tab, in_window, move_to, open_page, press_quickly, spot_in,
}
import ./picture/layout { Point }

with test_tabs

test "a double click on Cancel stands no board, and one on a gap still stands it and lifts it" {
  tab = open_page()
  for button in ["Lock the tilt", "New game"] { tab.click(button) }
  spot = spot_in(tab, "Cancel")
  press_quickly(tab, [in_window(spot, over: "Cancel"), in_window(spot)])
  expect cart(tab) == "2 moves left · 5 boards in the cart"
  tab.reload()
  expect cart(tab) == "2 moves left · 5 boards in the cart"
  click_gaps(tab, "E4 E5")
  expect cart(tab) == "1 move left · 4 boards in the cart"
  wait(120ms)
  click_gaps(tab, "E4 E5")
  expect cart(tab) == "2 moves left · 5 boards in the cart"
}

test "a double click on Cancel or Start doesn't tilt the cone" {
  tab = open_page()
  tab.type("Tilt", "1")
  for (closer, tilt) in [("Cancel", "1"), ("Start", "5")] {
    tab.click("New game")
    spot = spot_in(tab, closer)
    press_quickly(tab, [in_window(spot, over: closer), in_window(spot)])
    expect tab.is_visible("Cone, pick your spot") and tab.value("Tilt") == tilt
  }
}

// A finger never lands twice on quite the same spot. The mouse makes a true double click, since two
// of a test's own clicks aren't counted as a pair, and that's how Stet guards the buttons.
fn double_press_dialog(tab: BrowserTab, spot: Point, is_touch: Bool) {
  first = in_window(spot, over: css("dialog"))
  if is_touch {
    press_quickly(tab, [first, in_window(spot).shifted(-9, -6)], :finger)
  } else {
    move_to(tab, first)
    tab.double_click(css("dialog"))
  }

  wait(1s)
}

fn shown_and_kept(tab: BrowserTab) -> (Text, Text?) {
  (tab.screen(), tab.stored(:local, "great-cone-game"))
}

test "however a dialog is closed, a second press does nothing to what lay behind it" {
  set_time_limit(180s)
  (is_touch, is_locked) = (each(false, true), each(false, true))
  tab = if is_touch {
    open_page(touch_screen: Screen { width: 1280, height: 800 })
  } else {
    open_page()
  }

  tab.type("Tilt", "2")
  if is_locked { tab.click("Lock the tilt") }

  // A press outside closes a dialog too, and anything may lie there.
  behind = [
    spot_in(tab, css("canvas"), 0.17, 0.54),
    spot_in(tab, css(".controls"), 0.9, 0.5),
    spot_in(tab, css(".go"), 0.9, 0.5),
    spot_in(tab, css(".hint:first-child .small")),
    spot_in(tab, hour_tab("1 pm")),
  ]
  var before = shown_and_kept(tab)
  for opener in ["New game", "How to play"] {
    for spot in behind {
      tab.click(opener)
      double_press_dialog(tab, spot, is_touch)
      expect shown_and_kept(tab) == before
    }
  }

  for (opener, closer) in [
    ("New game", "Cancel"), ("How to play", "Back to the square"), ("New game", "Start"),
  ] {
    if closer == "Start" {
      begin(tab, [])
      before = shown_and_kept(tab)
    }

    for (width, height) in [(1280, 800), (1920, 1080), (390, 800), (600, 700), (640, 360)] {
      tab.resize(width, height)
      tab.click(opener)
      tab.hover(closer)
      double_press_dialog(tab, spot_in(tab, closer), is_touch)
      expect shown_and_kept(tab) == before
    }
  }
}

test "a later click on the same spot is a move again" {
  tab = open_page()
  for button in ["Lock the tilt", "New game", "Cancel"] { tab.click(button) }
  wait(600ms)
  tab.pointer_down()
  tab.pointer_up()
  expect cart(tab) == "1 move left · 4 boards in the cart"
}
