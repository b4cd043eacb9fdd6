import test_tabs { BoundingBox, BrowserTab, css, wait }
import ./helpers {
  Screen, begin, cart, click_gaps, come_back_to_an_empty_cart, in_window, ledger, move_to, notices,
  open_page, pour_at,
}
import ./picture/layout { Point, picture_height }

with test_tabs

test "a refusal takes the welcome's place, and stays for three seconds" {
  set_time_limit(120s)
  tab = come_back_to_an_empty_cart()
  expect notices(tab) == "Welcome back. It’s 3 pm."
  click_gaps(tab, "G7 G8")
  refusal = "The cart is empty. Lift one of your boards first, or drag it here."
  expect notices(tab) == refusal
  wait(2s)
  expect notices(tab) == refusal
  wait(2s)
  expect notices(tab) == "" and cart(tab) == "2 moves left · 0 boards in the cart"
}

test "a new game takes the welcome away at once" {
  tab = open_page()
  pour_at(tab, 5)
  tab.reload()
  expect notices(tab) == "Welcome back. It’s 1 pm."
  begin(tab, [])
  expect notices(tab) == "" and tab.is_visible("Cone, pick your spot")
  expect tab.has_text(css(".day h2"), "It’s noon")
}

test "the welcome leaves Let it drop free to be tapped" {
  set_time_limit(120s)
  (width, height) = [(390, 800), (360, 740), (412, 780)][each(0..3)]
  screen = Screen { width, height }
  tab = open_page(touch_screen: screen)
  for _ in 0..2 { pour_at(tab, 5) }
  tab.tap("Lock the tilt")
  tab.reload()
  wait(1s)
  welcome = tab.bounding_box(css(".toast", showing: "Welcome back. It’s 2 pm."))
  expect screen.shows(welcome) and not welcome.overlaps(tab.bounding_box("Let it drop"))
  tab.tap("Let it drop")
  wait(5s)
  expect tab.has_text(css(".day h2"), "It’s 3 pm") and ledger(tab) == ["42", "36", "6"]
}

// The notice is in sight, and over no control and no stone. A tap on it reaches the picture.
fn expect_a_harmless_notice(tab: BrowserTab, screen: Screen, words: Str) {
  notice = tab.bounding_box(css(".toast", showing: words))
  picture = tab.bounding_box(css("canvas"))

  // The columns' letters begin here, just above the first row's planters.
  sky = picture.height * 305.0 / picture_height
  stones = BoundingBox { ..picture, y: picture.y + sky, height: picture.height - sky }
  expect screen.shows(notice) and not notice.overlaps(stones)
  expect not tab.bounding_boxes(css("button, input")).any(control => control.overlaps(notice))
  move_to(tab, in_window(Point { x: notice.x + 20.0, y: notice.y + 10.0 }, over: css("canvas")))
}

test "on any screen, no notice hides a control or a stone, or takes a tap" {
  set_time_limit(180s)
  tab = open_page(touch_screen: Screen { width: 390, height: 800 })
  pour_at(tab, 5)
  tab.tap("Lock the tilt")
  click_gaps(tab, "E4 E5, G4 G5")
  for (width, height) in [
    (390, 800), (320, 568), (568, 320), (844, 390), (1280, 560), (1280, 800),
  ] {
    screen = Screen { width, height }
    tab.resize(width, height)

    // A reload keeps the page where it was scrolled to.
    for place in ["New game", css(".ledger")] {
      tab.hover(place)
      tab.reload()
      wait(1s)
      expect_a_harmless_notice(tab, screen, "Welcome back. It’s 1 pm.")
    }

    wait(5s)
    expect tab.count(css(".toast")) == 0
    click_gaps(tab, "B2 B3")
    expect_a_harmless_notice(tab, screen, "No moves left this round.")
  }
}
