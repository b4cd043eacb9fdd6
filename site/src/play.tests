import test_tabs { css, open_tab, wait }
import ./helpers { begin, cart, click_at, forecast, ledger, open_page, pour_at }

with test_tabs

test "a first visit opens as the sweeper, who can do nothing until the cone has tilted" {
  tab = open_tab("/")
  tab.set_frame_rate(2)
  expect tab.is_visible("The cone is tilting…") and tab.is_disabled("Let it drop")
  click_at(tab, 200, 539)
  wait(3s)
  expect tab.is_visible("Sweeper, to your boards")
  expect cart(tab) == "2 moves left · 5 boards in the cart"
}

test "the page's sweeper answers a threat, and the cone's player can't touch the boards" {
  tab = open_page()
  begin(tab, ["Sharp", "The cone"])
  tab.type("Tilt", "1")
  expect forecast(tab) == "This scoop spoils table 1."
  tab.click("Lock the tilt")
  wait(3s)
  expect tab.is_visible("The sweeper is ready") and forecast(tab).contains("spoils no table")
  before = cart(tab)
  click_at(tab, 760, 539)
  expect cart(tab) == before and tab.count(css(".toast")) == 0
}

// The figures in the next two tests come from a separate model of the rules.
test "four clean tables at sunset win it for the sweeper" {
  set_time_limit(120s)
  tab = open_page()
  for _ in 0..8 { pour_at(tab, 1) }
  expect tab.is_visible("The sweeper saves the day")
  expect tab.is_visible("The sun has set, with 4 of the 8 tables still clean.")
  expect tab.texts(css(".spoiled")) == ["1", "3", "5", "7"] and ledger(tab) == ["152", "132", "20"]
  tab.click("Play again")
  expect ledger(tab) == ["0", "0", "0"] and tab.count(css(".spoiled")) == 0
}

test "a fifth spoiled table wins it for the cone, even with the last scoop" {
  set_time_limit(120s)
  tab = open_page()
  for _ in 0..8 { pour_at(tab, 5) }
  expect tab.is_visible("The cone takes the square")
  expect tab.is_visible("After the 7 pm scoop, 5 of the 8 tables stand in cream.")
  expect tab.texts(css(".spoiled")) == ["1", "3", "4", "7", "8"]
  expect ledger(tab) == ["152", "127", "25"]
}

test "a double click doesn't skip the sweeper's turn" {
  tab = open_page()
  tab.double_click("Lock the tilt")
  wait(5s)
  expect tab.is_visible("Sweeper, to your boards") and ledger(tab) == ["0", "0", "0"]
}

test "a new game stops a scoop in the air, and a rival in mid-move" {
  tab = open_page()
  tab.click("Lock the tilt")
  tab.click("Let it drop")
  begin(tab, ["Sharp", "The cone"])
  tab.type("Tilt", "1")
  tab.click("Lock the tilt")
  begin(tab, ["A friend"])
  tab.click("Lock the tilt")
  wait(6s)
  expect ledger(tab) == ["0", "0", "0"] and cart(tab) == "2 moves left · 5 boards in the cart"
}

test "a choice is kept after a reload, but only if it was started" {
  tab = open_page()
  begin(tab, ["Mango Market"])
  tab.click("New game")
  tab.click("Pistachio Steps")
  tab.click("Cancel")
  tab.reload()
  expect tab.attribute(css(".tables li", text: "1"), "aria-label") == "Table 1 at A4, clean"
}

test "beating the page earns a star, for that rival and side alone" {
  set_time_limit(120s)
  tab = open_page()
  begin(tab, ["Sleepy", "The cone"])
  for tilt in [1, 1, 1, 9, 9, 9, 9] { pour_at(tab, tilt) }
  expect tab.is_visible("You win!")
  tab.click("Swap sides")
  expect tab.is_visible("The cone is tilting…")
  tab.click("New game")
  expect tab.count(css(".won")) == 0
  tab.click("The cone")
  expect tab.count(css(".won")) == 1
  tab.click("Sharp")
  expect tab.count(css(".won")) == 0
}
