import json
import test_tabs { BoundingBox, css, wait }
import ./helpers {
  Screen, begin, hour_tab, in_window, let_it_drop, open_page, press_at, press_quickly, spot_in,
}
import ./kept_game { KeptGame }
import ./picture/layout { Point }
import ./rules/afternoon { Afternoon }
import ./rules/rivals { moves_to_come }

with test_tabs

test "one click too many leaves a lost game alone, and one on Swap sides replaces it" {
  set_time_limit(120s)
  tab = open_page()
  tab.resize(each(1280, 390), 800)
  begin(tab, ["Pistachio Steps", "Sharp", "The sweeper"])
  wait(3s)
  button = in_window(spot_in(tab, "Let it drop"))
  while tab.is_visible("Let it drop") {
    press_at(tab, button)
    wait(6s)
  }

  press_at(tab, button)
  expect tab.is_visible("Not this time") and tab.is_enabled(hour_tab("noon"))
  tab.click("Swap sides")
  expect tab.is_visible("Cone, pick your spot") and tab.has_text(css(".day h2"), "It’s noon")
}

// A game in the piazza whose last scoop is about to drop. It has gone back, since that makes for
// the longest ending.
fn last_scoop(chosen: Setup, winner: Side) -> Text {
  tilts: List<Int> = if winner == :cone { [1, 1, 1, 9, 9, 9, 9] } else { [1, 1, 1, 1, 1, 1, 1, 1] }
  var afternoon = Afternoon(chosen.plaza.square())
  for tilt in tilts {
    afternoon.drop_scoop()
    afternoon.aim(tilt)
    afternoon.lock_tilt()
    for move in moves_to_come(afternoon.game, true) { afternoon.move_board(move) }
  }

  var diary = afternoon.diary()
  diary.has_gone_back = true
  json.encode(KeptGame { setup: chosen, diary })
}

test "however a game ends, no control comes to where Let it drop was" {
  set_time_limit(180s)
  endings: List<(Setup, Side, Str)> = [
    (Setup { side: :sweeper }, :cone, "Not this time"),
    (Setup { side: :sweeper }, :sweeper, "You win!"),
    (Setup { side: :cone }, :cone, "You win!"),
    (Setup { rival: :friend }, :sweeper, "Well played, both"),
  ]
  (chosen, winner, heading) = endings[each(0..4)]
  is_touch = each(false, true)
  tab = if is_touch {
    open_page(touch_screen: Screen { width: 390, height: 800 })
  } else {
    open_page()
  }

  sizes: List<(Int, Int)> = if is_touch {
    [(390, 800), (320, 568), (568, 320), (844, 390)]
  } else {
    [(1280, 800), (1280, 560), (390, 800)]
  }

  for (width, height) in sizes {
    for is_scrolled in [false, true] {
      tab.resize(width, height)
      tab.store(:local, "great-cone-game", last_scoop(chosen, winner))
      tab.reload()
      wait(6s)
      tab.hover("Let it drop")

      // The ending has less to show, so it might pull back a page that's scrolled far down.
      if is_scrolled {
        tab.scroll_by("Let it drop", 0, tab.bounding_box("Let it drop").y - 20.0)
      }

      button = tab.bounding_box("Let it drop")
      press_at(tab, in_window(spot_in(tab, "Let it drop")))
      wait(4s)
      expect tab.has_text(css(".turn h2"), heading)
      again = tab.bounding_box("Play again")
      expect again.y + again.height < button.y
      expect not tab.bounding_boxes(css("button, input")).any(control => control.overlaps(button))
    }
  }
}

test "a double tap on Play again doesn't tilt the new game by the slider that comes beside it" {
  tab = open_page(touch_screen: Screen { width: 390, height: 800 })
  tab.store(:local, "great-cone-game", last_scoop(Setup { rival: :friend }, :sweeper))
  tab.reload()
  let_it_drop(tab)
  button = tab.bounding_box("Play again")
  (x, y) = (button.x + 25.0, button.y + button.height)
  edge = in_window(Point { x, y }, over: css(".turn"))
  press_quickly(tab, [edge.shifted(0, -4), edge.shifted(0, 8)], :finger)
  expect tab.bounding_box("Tilt").overlaps(BoundingBox { x, y: y + 8.0, width: 1, height: 1 })
  expect tab.value("Tilt") == "5"
}
