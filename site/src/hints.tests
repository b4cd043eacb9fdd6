import test_tabs { css }
import ./helpers { cart, color, forecast, let_it_drop, open_page }

with test_tabs

const gold = "ffd23f"

test "the first hint for the sweeper is marked, and building it saves the table" {
  tab = open_page()
  tab.type("Tilt", "1")
  tab.click("Lock the tilt")

  // Every way down from the top terrace passes B3, E5, G5 or J3.
  expect tab.texts(css(".marked b")) == ["4 boards seal all 8 tables"]
  expect tab.texts(css(".marked .sr-only")) == ["B2–B3, J2–J3, E4–E5, G4–G5"]
  for (x, y) in [(160.0, 446.0), (800.0, 446.0), (400.0, 566.0), (560.0, 566.0)] {
    expect color(tab, x, y) == gold
  }

  tab.click(css(".marked button", text: "Build 2"))
  expect cart(tab) == "0 moves left · 3 boards in the cart"
  expect forecast(tab).contains("spoils no table")
  expect tab.has_text(css(".marked small"), "2 to place.")
  expect color(tab, 160, 446) != gold and color(tab, 400, 566) == gold
  tab.click("Mark in gold")
  expect color(tab, 400, 566) != gold
}

test "a line is only called complete once all its boards stand" {
  tab = open_page()
  tab.click("Lock the tilt")
  tab.click(css(".marked .small"))
  expect not tab.has_text(css(".marked small"), "Complete.")
  let_it_drop(tab)
  tab.type("Tilt", "1")
  tab.click("Lock the tilt")
  tab.click(css(".marked .small"))
  expect tab.has_text(css(".marked small"), "Complete.")
  expect cart(tab) == "0 moves left · 1 board in the cart"
  let_it_drop(tab)
  tab.click("Lock the tilt")
  expect tab.texts(css(".marked small")) == ["Complete. But this scoop tops it!"]
  expect forecast(tab).starts_with("This scoop tops 1 board")
}

test "a hint tells the cone where and when a line gives way, and aims there" {
  tab = open_page()
  expect tab.texts(css(".marked small")) == ["4 to place. Pouring at B tops it at 1 pm."]
  tab.click(css(".marked .small"))
  expect tab.texts(css(".forecast b")) == ["12 units of strawberry on B1"]
}

test "choosing a hint gilds just the stones that it shelters" {
  tab = open_page()
  tab.type("Tilt", "1")
  tab.click("Lock the tilt")
  tab.click("Mark in gold")
  (b7, e7) = (color(tab, 160, 722), color(tab, 400, 722))
  tab.click("Mark in gold")
  tab.click(css(".hint b", text: "3 boards seal tables 1, 5 and 7"))
  expect color(tab, 160, 722) != b7 and color(tab, 400, 722) == e7
}
