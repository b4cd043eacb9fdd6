// What's painted on the canvas, read from its pixels. stage.tests reads its numbers.
import test_tabs { css }
import ./helpers { color, in_picture, ledger, let_it_drop, open_page, press_at, sky_over }

with test_tabs

test "the square is drawn, with a white cloth on the table at C4" {
  expect color(open_page(), in_picture(226, 530)) == "ffffff"
}

test "a scoop lands where the cone was tilted, and is counted" {
  tab = open_page()
  press_at(tab, sky_over("B"))
  tab.click("Lock the tilt")
  let_it_drop(tab)
  expect color(tab, in_picture(180, 370)) == "ff9dbb"
    and color(tab, in_picture(820, 370)) != "ff9dbb"
  expect ledger(tab) == ["12", "12", "0"]
}

test "the preview names the table that a scoop will spoil, and the scoop then spoils it" {
  tab = open_page()
  expect tab.texts(css(".forecast > *"))
    == ["12 units of strawberry on F1", "This scoop spoils no table. The drains take 1."]
  press_at(tab, sky_over("B"))
  expect tab.texts(css(".forecast > *"))
    == ["12 units of strawberry on B1", "This scoop spoils table 1."]
  expect tab.texts(css(".threatened")) == ["1"] and tab.count(css(".spoiled")) == 0
  expect color(tab, in_picture(232, 507)) == "dc2626"
    and color(tab, in_picture(712, 507)) != "dc2626"

  tab.click("Lock the tilt")
  let_it_drop(tab)
  expect tab.texts(css(".spoiled")) == ["1"] and color(tab, in_picture(226, 528)) == "7d5a74"
  expect tab.texts(css(".tables h2")) == ["7 tables clean the sweeper needs 4"]
  expect tab.texts(css(".day h2")) == ["It’s 1 pm 7 scoops until sunset"]
}

test "the stones that a scoop will wet are tinted beforehand, and no others are" {
  tab = open_page()
  tab.click("Mark in gold")

  // These are C1, A3 and B5, which a scoop on B1 reaches, and D1, C2 and C5, which it doesn't.
  places = [
    (240.0, 374.0), (80.0, 490.0), (160.0, 606.0), (320.0, 374.0), (240.0, 428.0), (240.0, 606.0),
  ].map(((x, y)) => in_picture(x, y))
  expected = [true, true, true, false, false, false]
  tab.type("Tilt", "9")
  bare = places.map(place => color(tab, place))
  tab.type("Tilt", "1")
  for i, place in places { expect (color(tab, place) != bare[i]) == expected[i] }
  tab.click("Lock the tilt")
  let_it_drop(tab)
  tab.type("Tilt", "9")
  for i, place in places { expect (color(tab, place) == "ff9dbb") == expected[i] }
}

test "a drain is bare again once it has swallowed" {
  tab = open_page()
  tab.click("Lock the tilt")
  let_it_drop(tab)
  expect ledger(tab) == ["12", "11", "1"] and color(tab, in_picture(480, 477)) == "2e2c42"
}
