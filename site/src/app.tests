import test_tabs { css }
import ./helpers { click_at, color, ledger, let_it_drop, open_page }

with test_tabs

test "the square is drawn, with a white cloth on the table at C4" {
  expect color(open_page(), 226, 530) == "ffffff"
}

test "a scoop lands where the cone was tilted, and is counted" {
  tab = open_page()
  click_at(tab, 160, 200)
  tab.click("Lock the tilt")
  let_it_drop(tab)
  expect color(tab, 180, 370) == "ff9dbb" and color(tab, 820, 370) != "ff9dbb"
  expect ledger(tab) == ["12", "12", "0"]
}

test "the preview names the table that a scoop will spoil, and the scoop then spoils it" {
  tab = open_page()
  expect tab.texts(css(".forecast > *"))
    == ["12 units of strawberry on F1", "This scoop spoils no table. The drains take 1."]
  click_at(tab, 160, 200)
  expect tab.texts(css(".forecast > *"))
    == ["12 units of strawberry on B1", "This scoop spoils table 1."]
  expect tab.texts(css(".threatened")) == ["1"] and tab.count(css(".spoiled")) == 0
  expect color(tab, 232, 507) == "dc2626" and color(tab, 712, 507) != "dc2626"

  tab.click("Lock the tilt")
  let_it_drop(tab)
  expect tab.texts(css(".spoiled")) == ["1"] and color(tab, 226, 528) == "7d5a74"
  expect tab.texts(css(".tables h2")) == ["7 tables clean the sweeper needs 4"]
  expect tab.texts(css(".day h2")) == ["It’s 1 pm 7 scoops until sunset"]
}
