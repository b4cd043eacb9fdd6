import test_tabs { BrowserTab, css, wait }
import ./helpers {
  Screen, cart, drag, has_board, hour_tab, in_gap, in_window, ledger, open_page, press_at,
}
import ./picture/layout { Point }

with test_tabs

test "the page fits a phone" {
  tab = open_page()
  tab.resize(360, 740)
  tab.click("Lock the tilt")
  expect not tab.overflows_horizontally(css("html"))
}

// Swipes where a right thumb rests, well clear of the screen's edge.
fn swipe_up(tab: BrowserTab, screen: Screen) {
  thumb = in_window(Point { x: F64(screen.width - 120), y: F64(screen.height / 2) })
  drag(tab, thumb.shifted(0, 60), thumb.shifted(0, -60), :finger)
}

test "a turn can be played by touch on a phone that's held sideways" {
  set_time_limit(120s)
  (width, height) = [(640, 360), (568, 320), (667, 375), (844, 390)][each(0..4)]
  screen = Screen { width, height }
  tab = open_page(touch_screen: screen)

  // A key locks the tilt, since a test's own tap would scroll to the button.
  tab.press("e")
  for _ in 0..6 {
    if not screen.shows(tab.bounding_box("Let it drop")) { swipe_up(tab, screen) }
  }

  expect cart(tab) == "2 moves left · 5 boards in the cart"
  expect screen.shows(tab.bounding_box("Let it drop"))
  expect screen.shows(tab.bounding_box(css("canvas")))
  press_at(tab, in_gap("E4", "E5"), :finger)
  expect has_board(tab, "E4", "E5")
  drag(tab, in_gap("E4", "E5"), in_gap("E7", "E8"), :finger)
  expect has_board(tab, "E7", "E8") and not has_board(tab, "E4", "E5")
  expect cart(tab) == "1 move left · 4 boards in the cart"
  tab.tap("Let it drop")
  wait(5s)
  expect tab.has_text(css(".day h2"), "It’s 1 pm") and ledger(tab) == ["12", "11", "1"]
}

test "any screen that's held sideways shows the whole picture, and has room beside it to swipe" {
  set_time_limit(120s)
  tab = open_page(touch_screen: Screen { width: 568, height: 320 })
  for width in [568, 640, 740, 844, 895, 896, 932, 1024, 1366] {
    for height in [320, 360, 430, 519, 520, 600, 768].filter(height => height < width) {
      tab.resize(width, height)
      picture = tab.bounding_box(css("canvas"))
      expect Screen { width, height }.shows(picture) and picture.width >= 300.0
      expect F64(width) - (picture.x + picture.width) >= 200.0
      expect not tab.overflows_horizontally(css("html, aside, .day, .day button"))
    }
  }
}

test "swipes reach every control on the smallest screen, and change nothing" {
  set_time_limit(120s)
  screen = Screen { width: 568, height: 320 }
  tab = open_page(touch_screen: screen)
  if each(false, true) { tab.press("e") }
  before = tab.stored(:local, "great-cone-game")
  controls = css("button, input")
  var was_seen = List.filled(tab.bounding_boxes(controls).size, false)
  for _ in 0..12 {
    for i, box in tab.bounding_boxes(controls) {
      if screen.shows(box) { was_seen[i] = true }
    }

    swipe_up(tab, screen)
  }

  expect not was_seen.has(false) and tab.stored(:local, "great-cone-game") == before
}

test "random presses break nothing" {
  set_time_limit(120s)
  tab = open_page()
  tab.run_random_steps(40)
  expect tab.has_text(css("h1"), "The Great Cone Melts")
}

test "the whole page fits a laptop, and a phone shows the hours with the picture" {
  tab = open_page()
  tab.resize(1280, 800)
  for part in ["canvas", ".outlook", ".day", ".tables", "main"] {
    box = tab.bounding_box(css(part))
    expect box.y >= 0.0 and box.y + box.height <= 800.0 and box.x + box.width <= 1280.0
  }

  tab.resize(390, 800)
  (picture, row) = (tab.bounding_box(css("canvas")), tab.bounding_box(css(".day")))
  expect picture.y >= 0.0 and picture.y + picture.height <= row.y and row.y + row.height <= 800.0
  tab.tap(hour_tab("7 pm"))
  expect tab.bounding_box(css(".day")) == row and not tab.overflows_horizontally(css("html"))
}
