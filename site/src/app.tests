import test_tabs { css }
import ./helpers { click_at, color, ledger, let_it_drop, open_page }

with test_tabs

test "the square is drawn, with a white cloth on the table at C4" {
  expect color(open_page(), 226, 530) == "ffffff"
}

test "a scoop lands where the cone was tilted, and is counted" {
  tab = open_page()
  click_at(tab, 160, 200)
  tab.click("Lock the tilt")
  let_it_drop(tab)
  expect color(tab, 180, 370) == "ff9dbb" and color(tab, 820, 370) != "ff9dbb"
  expect ledger(tab) == ["12", "12", "0"]
}

test "the preview names the table that a scoop will spoil, and the scoop then spoils it" {
  tab = open_page()
  expect tab.texts(css(".forecast > *"))
    == ["12 units of strawberry on F1", "This scoop spoils no table. The drains take 1."]
  click_at(tab, 160, 200)
  expect tab.texts(css(".forecast > *"))
    == ["12 units of strawberry on B1", "This scoop spoils table 1."]
  expect tab.texts(css(".threatened")) == ["1"] and tab.count(css(".spoiled")) == 0
  expect color(tab, 232, 507) == "dc2626" and color(tab, 712, 507) != "dc2626"

  tab.click("Lock the tilt")
  let_it_drop(tab)
  expect tab.texts(css(".spoiled")) == ["1"] and color(tab, 226, 528) == "7d5a74"
  expect tab.texts(css(".tables h2")) == ["7 tables clean the sweeper needs 4"]
  expect tab.texts(css(".day h2")) == ["It’s 1 pm 7 scoops until sunset"]
}

test "the stones that a scoop will wet are tinted beforehand, and no others are" {
  tab = open_page()
  tab.click("Mark in gold")

  // These are C1, A3 and B5, which a scoop on B1 reaches, and D1, C2 and C5, which it doesn't.
  points = [
    (240.0, 374.0), (80.0, 490.0), (160.0, 606.0), (320.0, 374.0), (240.0, 428.0), (240.0, 606.0),
  ]
  expected = [true, true, true, false, false, false]
  tab.type("Tilt", "9")
  bare = points.map(((x, y)) => color(tab, x, y))
  tab.type("Tilt", "1")
  for i, (x, y) in points { expect (color(tab, x, y) != bare[i]) == expected[i] }
  tab.click("Lock the tilt")
  let_it_drop(tab)
  tab.type("Tilt", "9")
  for i, (x, y) in points { expect (color(tab, x, y) == "ff9dbb") == expected[i] }
}

test "the page fits a phone" {
  tab = open_page()
  tab.resize(360, 740)
  tab.click("Lock the tilt")
  expect not tab.overflows_horizontally(css("html"))
}

test "random presses break nothing" {
  set_time_limit(120s)
  tab = open_page()
  tab.run_random_steps(40)
  expect tab.has_text(css("h1"), "The Great Cone Melts")
}

test "the sound stays off after a reload" {
  tab = open_page()
  tab.click("Mute")
  tab.reload()
  tab.click("Unmute")
  expect tab.is_visible("Mute")
}

test "a drain is bare again once it has swallowed" {
  tab = open_page()
  tab.click("Lock the tilt")
  let_it_drop(tab)
  expect ledger(tab) == ["12", "11", "1"] and color(tab, 480, 477) == "2e2c42"
}
