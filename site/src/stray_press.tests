// These come in the order of the accidents in stray_press.stet.
import json
import test_tabs { BoundingBox, BrowserTab, css, wait }
import ./helpers {
  Screen, begin, cart, click_gaps, hour_tab, in_window, ledger, let_it_drop, move_to, open_page,
  press_at, press_quickly, scoop, spot_in,
}
import ./kept_game { KeptGame }
import ./picture/layout { Point }
import ./rules/afternoon { Afternoon }
import ./rules/game { Side }
import ./rules/rivals { moves_to_come }
import ./setup { Setup }

with test_tabs

test "a double click doesn't skip the sweeper's turn" {
  tab = open_page()
  tab.double_click("Lock the tilt")
  wait(5s)
  expect tab.is_visible("Sweeper, to your boards") and ledger(tab) == ["0", "0", "0"]
}

test "a double click on Cancel stands no board, and one on a gap still stands it and lifts it" {
  tab = open_page()
  for button in ["Lock the tilt", "New game"] { tab.click(button) }
  spot = spot_in(tab, "Cancel")
  press_quickly(tab, [in_window(spot, over: "Cancel"), in_window(spot)])
  expect cart(tab) == "2 moves left · 5 boards in the cart"
  tab.reload()
  expect cart(tab) == "2 moves left · 5 boards in the cart"
  click_gaps(tab, "E4 E5")
  expect cart(tab) == "1 move left · 4 boards in the cart"
  wait(120ms)
  click_gaps(tab, "E4 E5")
  expect cart(tab) == "2 moves left · 5 boards in the cart"
}

test "a double click on Cancel or Start doesn't tilt the cone" {
  tab = open_page()
  tab.type("Tilt", "1")
  for (closer, tilt) in [("Cancel", "1"), ("Start", "5")] {
    tab.click("New game")
    spot = spot_in(tab, closer)
    press_quickly(tab, [in_window(spot, over: closer), in_window(spot)])
    expect tab.is_visible("Cone, pick your spot") and tab.value("Tilt") == tilt
  }
}

// A finger never lands twice on quite the same spot. The mouse makes a true double click, since two
// of a test's own clicks aren't counted as a pair, and that's how Stet guards the buttons.
fn double_press_dialog(tab: BrowserTab, spot: Point, is_touch: Bool) {
  first = in_window(spot, over: css("dialog"))
  if is_touch {
    press_quickly(tab, [first, in_window(spot).shifted(-9, -6)], :finger)
  } else {
    move_to(tab, first)
    tab.double_click(css("dialog"))
  }

  wait(1s)
}

fn shown_and_kept(tab: BrowserTab) -> (Text, Text?) {
  (tab.screen(), tab.stored(:local, "great-cone-game"))
}

test "however a dialog is closed, a second press does nothing to what lay behind it" {
  set_time_limit(180s)
  (is_touch, is_locked) = (each(false, true), each(false, true))
  tab = if is_touch {
    open_page(touch_screen: Screen { width: 1280, height: 800 })
  } else {
    open_page()
  }

  tab.type("Tilt", "2")
  if is_locked { tab.click("Lock the tilt") }

  // A press outside closes a dialog too, and anything may lie there.
  behind = [
    spot_in(tab, css("canvas"), 0.17, 0.54),
    spot_in(tab, css(".controls"), 0.9, 0.5),
    spot_in(tab, css(".go"), 0.9, 0.5),
    spot_in(tab, css(".hint:first-child .small")),
    spot_in(tab, hour_tab("1 pm")),
  ]
  var before = shown_and_kept(tab)
  for opener in ["New game", "How to play"] {
    for spot in behind {
      tab.click(opener)
      double_press_dialog(tab, spot, is_touch)
      expect shown_and_kept(tab) == before
    }
  }

  for (opener, closer) in [
    ("New game", "Cancel"), ("How to play", "Back to the square"), ("New game", "Start"),
  ] {
    if closer == "Start" {
      begin(tab, [])
      before = shown_and_kept(tab)
    }

    for (width, height) in [(1280, 800), (1920, 1080), (390, 800), (600, 700), (640, 360)] {
      tab.resize(width, height)
      tab.click(opener)
      tab.hover(closer)
      double_press_dialog(tab, spot_in(tab, closer), is_touch)
      expect shown_and_kept(tab) == before
    }
  }
}

test "a later click on the same spot is a move again" {
  tab = open_page()
  for button in ["Lock the tilt", "New game", "Cancel"] { tab.click(button) }
  wait(600ms)
  tab.pointer_down()
  tab.pointer_up()
  expect cart(tab) == "1 move left · 4 boards in the cart"
}

// A game in the piazza whose last scoop is about to drop. It has gone back, since that makes for
// the longest ending.
fn last_scoop(chosen: Setup, winner: Side) -> Text {
  tilts: List<Int> = if winner == :cone { [1, 1, 1, 9, 9, 9, 9] } else { [1, 1, 1, 1, 1, 1, 1, 1] }
  var afternoon = Afternoon(chosen.plaza.square())
  for tilt in tilts {
    afternoon.drop_scoop()
    afternoon.aim(tilt)
    afternoon.lock_tilt()
    for move in moves_to_come(afternoon.game, true) { afternoon.move_board(move) }
  }

  var diary = afternoon.diary()
  diary.has_gone_back = true
  json.encode(KeptGame { setup: chosen, diary })
}

test "a double tap on Play again doesn't tilt the new game by the slider that comes beside it" {
  tab = open_page(touch_screen: Screen { width: 390, height: 800 })
  tab.store(:local, "great-cone-game", last_scoop(Setup { rival: :friend }, :sweeper))
  tab.reload()
  let_it_drop(tab)
  button = tab.bounding_box("Play again")
  (x, y) = (button.x + 25.0, button.y + button.height)
  edge = in_window(Point { x, y }, over: css(".turn"))
  press_quickly(tab, [edge.shifted(0, -4), edge.shifted(0, 8)], :finger)
  expect tab.bounding_box("Tilt").overlaps(BoundingBox { x, y: y + 8.0, width: 1, height: 1 })
  expect tab.value("Tilt") == "5"
}

test "a swipe that begins on the slider leaves the tilt alone, but a drag along it tilts" {
  tab = open_page(touch_screen: Screen { width: 640, height: 360 })
  tab.finger_down("Tilt", 190, 16)
  tab.finger_move("Tilt", 190, -100)
  tab.finger_up()
  expect scoop(tab).starts_with("12 units of strawberry on F1") and tab.value("Tilt") == "5"
  tab.finger_down("Tilt", 107, 16)
  tab.finger_move("Tilt", 0, 16)
  tab.finger_up()
  expect scoop(tab).starts_with("12 units of strawberry on B1")
}

test "one click too many leaves a lost game alone, and one on Swap sides replaces it" {
  set_time_limit(120s)
  tab = open_page()
  tab.resize(each(1280, 390), 800)
  begin(tab, ["Pistachio Steps", "Sharp", "The sweeper"])
  wait(3s)
  button = in_window(spot_in(tab, "Let it drop"))
  while tab.is_visible("Let it drop") {
    press_at(tab, button)
    wait(6s)
  }

  press_at(tab, button)
  expect tab.is_visible("Not this time") and tab.is_enabled(hour_tab("noon"))
  tab.click("Swap sides")
  expect tab.is_visible("Cone, pick your spot") and tab.has_text(css(".day h2"), "It’s noon")
}

test "however a game ends, no control comes to where Let it drop was" {
  set_time_limit(180s)
  endings: List<(Setup, Side, Str)> = [
    (Setup { side: :sweeper }, :cone, "Not this time"),
    (Setup { side: :sweeper }, :sweeper, "You win!"),
    (Setup { side: :cone }, :cone, "You win!"),
    (Setup { rival: :friend }, :sweeper, "Well played, both"),
  ]
  (chosen, winner, heading) = endings[each(0..4)]
  is_touch = each(false, true)
  tab = if is_touch {
    open_page(touch_screen: Screen { width: 390, height: 800 })
  } else {
    open_page()
  }

  sizes: List<(Int, Int)> = if is_touch {
    [(390, 800), (320, 568), (568, 320), (844, 390)]
  } else {
    [(1280, 800), (1280, 560), (390, 800)]
  }

  for (width, height) in sizes {
    for is_scrolled in [false, true] {
      tab.resize(width, height)
      tab.store(:local, "great-cone-game", last_scoop(chosen, winner))
      tab.reload()
      wait(6s)
      tab.hover("Let it drop")

      // The ending has less to show, so it might pull back a page that's scrolled far down.
      if is_scrolled {
        tab.scroll_by("Let it drop", 0, tab.bounding_box("Let it drop").y - 20.0)
      }

      button = tab.bounding_box("Let it drop")
      press_at(tab, in_window(spot_in(tab, "Let it drop")))
      wait(4s)
      expect tab.has_text(css(".turn h2"), heading)
      again = tab.bounding_box("Play again")
      expect again.y + again.height < button.y
      expect not tab.bounding_boxes(css("button, input")).any(control => control.overlaps(button))
    }
  }
}
