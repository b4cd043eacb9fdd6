import test_tabs { BrowserTab, css, wait }
import ./helpers {
  Screen, cart, color, drag, has_board, in_gap, in_picture, in_window, ledger, let_it_drop,
  open_page, press_at, scoop, sky_over,
}
import ./picture/layout { Point }

with test_tabs

test "the square is drawn, with a white cloth on the table at C4" {
  expect color(open_page(), in_picture(226, 530)) == "ffffff"
}

test "a scoop lands where the cone was tilted, and is counted" {
  tab = open_page()
  press_at(tab, sky_over("B"))
  tab.click("Lock the tilt")
  let_it_drop(tab)
  expect color(tab, in_picture(180, 370)) == "ff9dbb"
    and color(tab, in_picture(820, 370)) != "ff9dbb"
  expect ledger(tab) == ["12", "12", "0"]
}

test "the preview names the table that a scoop will spoil, and the scoop then spoils it" {
  tab = open_page()
  expect tab.texts(css(".forecast > *"))
    == ["12 units of strawberry on F1", "This scoop spoils no table. The drains take 1."]
  press_at(tab, sky_over("B"))
  expect tab.texts(css(".forecast > *"))
    == ["12 units of strawberry on B1", "This scoop spoils table 1."]
  expect tab.texts(css(".threatened")) == ["1"] and tab.count(css(".spoiled")) == 0
  expect color(tab, in_picture(232, 507)) == "dc2626"
    and color(tab, in_picture(712, 507)) != "dc2626"

  tab.click("Lock the tilt")
  let_it_drop(tab)
  expect tab.texts(css(".spoiled")) == ["1"] and color(tab, in_picture(226, 528)) == "7d5a74"
  expect tab.texts(css(".tables h2")) == ["7 tables clean the sweeper needs 4"]
  expect tab.texts(css(".day h2")) == ["It’s 1 pm 7 scoops until sunset"]
}

test "the stones that a scoop will wet are tinted beforehand, and no others are" {
  tab = open_page()
  tab.click("Mark in gold")

  // These are C1, A3 and B5, which a scoop on B1 reaches, and D1, C2 and C5, which it doesn't.
  places = [
    (240.0, 374.0), (80.0, 490.0), (160.0, 606.0), (320.0, 374.0), (240.0, 428.0), (240.0, 606.0),
  ].map(((x, y)) => in_picture(x, y))
  expected = [true, true, true, false, false, false]
  tab.type("Tilt", "9")
  bare = places.map(place => color(tab, place))
  tab.type("Tilt", "1")
  for i, place in places { expect (color(tab, place) != bare[i]) == expected[i] }
  tab.click("Lock the tilt")
  let_it_drop(tab)
  tab.type("Tilt", "9")
  for i, place in places { expect (color(tab, place) == "ff9dbb") == expected[i] }
}

test "the page fits a phone" {
  tab = open_page()
  tab.resize(360, 740)
  tab.click("Lock the tilt")
  expect not tab.overflows_horizontally(css("html"))
}

// Swipes where a right thumb rests, well clear of the screen's edge.
fn swipe_up(tab: BrowserTab, screen: Screen) {
  thumb = in_window(Point { x: F64(screen.width - 120), y: F64(screen.height / 2) })
  drag(tab, thumb.shifted(0, 60), thumb.shifted(0, -60), :finger)
}

test "a turn can be played by touch on a phone that's held sideways" {
  set_time_limit(120s)
  (width, height) = [(640, 360), (568, 320), (667, 375), (844, 390)][each(0..4)]
  screen = Screen { width, height }
  tab = open_page(touch_screen: screen)

  // A key locks the tilt, since a test's own tap would scroll to the button.
  tab.press("e")
  for _ in 0..6 {
    if not screen.shows(tab.bounding_box("Let it drop")) { swipe_up(tab, screen) }
  }

  expect cart(tab) == "2 moves left · 5 boards in the cart"
  expect screen.shows(tab.bounding_box("Let it drop"))
  expect screen.shows(tab.bounding_box(css("canvas")))
  press_at(tab, in_gap("E4", "E5"), :finger)
  expect has_board(tab, "E4", "E5")
  drag(tab, in_gap("E4", "E5"), in_gap("E7", "E8"), :finger)
  expect has_board(tab, "E7", "E8") and not has_board(tab, "E4", "E5")
  expect cart(tab) == "1 move left · 4 boards in the cart"
  tab.tap("Let it drop")
  wait(5s)
  expect tab.has_text(css(".day h2"), "It’s 1 pm") and ledger(tab) == ["12", "11", "1"]
}

test "any screen that's held sideways shows the whole picture, and has room beside it to swipe" {
  set_time_limit(120s)
  tab = open_page(touch_screen: Screen { width: 568, height: 320 })
  for width in [568, 640, 740, 844, 895, 896, 932, 1024, 1366] {
    for height in [320, 360, 430, 519, 520, 600, 768].filter(height => height < width) {
      tab.resize(width, height)
      picture = tab.bounding_box(css("canvas"))
      expect Screen { width, height }.shows(picture) and picture.width >= 300.0
      expect F64(width) - (picture.x + picture.width) >= 200.0
      expect not tab.overflows_horizontally(css("html, aside, .day, .day button"))
    }
  }
}

test "swipes reach every control on the smallest screen, and change nothing" {
  set_time_limit(120s)
  screen = Screen { width: 568, height: 320 }
  tab = open_page(touch_screen: screen)
  if each(false, true) { tab.press("e") }
  before = tab.stored(:local, "great-cone-game")
  controls = css("button, input")
  var was_seen = List.filled(tab.bounding_boxes(controls).size, false)
  for _ in 0..12 {
    for i, box in tab.bounding_boxes(controls) {
      if screen.shows(box) { was_seen[i] = true }
    }

    swipe_up(tab, screen)
  }

  expect not was_seen.has(false) and tab.stored(:local, "great-cone-game") == before
}

test "a swipe that begins on the slider leaves the tilt alone, but a drag along it tilts" {
  tab = open_page(touch_screen: Screen { width: 640, height: 360 })
  tab.finger_down("Tilt", 190, 16)
  tab.finger_move("Tilt", 190, -100)
  tab.finger_up()
  expect scoop(tab).starts_with("12 units of strawberry on F1") and tab.value("Tilt") == "5"
  tab.finger_down("Tilt", 107, 16)
  tab.finger_move("Tilt", 0, 16)
  tab.finger_up()
  expect scoop(tab).starts_with("12 units of strawberry on B1")
}

test "random presses break nothing" {
  set_time_limit(120s)
  tab = open_page()
  tab.run_random_steps(40)
  expect tab.has_text(css("h1"), "The Great Cone Melts")
}

test "the sound stays off after a reload" {
  tab = open_page()
  tab.click("Mute")
  tab.reload()
  tab.click("Unmute")
  expect tab.is_visible("Mute")
}

test "a drain is bare again once it has swallowed" {
  tab = open_page()
  tab.click("Lock the tilt")
  let_it_drop(tab)
  expect ledger(tab) == ["12", "11", "1"] and color(tab, in_picture(480, 477)) == "2e2c42"
}
