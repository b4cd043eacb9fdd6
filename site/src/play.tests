import test_tabs { css }
import ./helpers {
  begin, cart, click_gaps, forecast, ledger, let_it_drop, open_page, pour_at, press_at, scoop,
  sky_over, visit_page,
}

with test_tabs

test "the first round in README.md plays as it's shown there" {
  tab = visit_page()
  begin(tab, ["Piazza Vaniglia", "A friend"])
  press_at(tab, sky_over("B"))
  expect scoop(tab) == "12 units of strawberry on B1. This scoop spoils table 1."
  tab.click("Lock the tilt")
  click_gaps(tab, "B2 B3")
  expect forecast(tab) == "This scoop spoils no table."
  expect cart(tab) == "1 move left · 4 boards in the cart"
  let_it_drop(tab)
  expect tab.has_text(css(".day h2"), "It’s 1 pm")
  expect tab.has_text(css(".tables h2"), "8 tables clean") and ledger(tab) == ["12", "12", "0"]
}

// The figures in the next two tests come from a separate model of the rules.
test "four clean tables at sunset win it for the sweeper" {
  set_time_limit(120s)
  tab = open_page()
  for _ in 0..8 { pour_at(tab, 1) }
  expect tab.is_visible("The sweeper saves the day")
  expect tab.is_visible("The sun has set, with 4 of the 8 tables still clean.")
  expect tab.texts(css(".spoiled")) == ["1", "3", "5", "7"] and ledger(tab) == ["152", "132", "20"]
  tab.click("Play again")
  expect ledger(tab) == ["0", "0", "0"] and tab.count(css(".spoiled")) == 0
}

test "a fifth spoiled table wins it for the cone, even with the last scoop" {
  set_time_limit(120s)
  tab = open_page()
  for _ in 0..8 { pour_at(tab, 5) }
  expect tab.is_visible("The cone takes the square")
  expect tab.is_visible("After the 7 pm scoop, 5 of the 8 tables stand in cream.")
  expect tab.texts(css(".spoiled")) == ["1", "3", "4", "7", "8"]
  expect ledger(tab) == ["152", "127", "25"]
}
