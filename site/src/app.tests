import test_tabs
import ./helpers { click_at, color, ledger, let_it_drop, open_page }

with test_tabs

test "the square is drawn, with a white cloth on the table at C4" {
  expect color(open_page(), 226, 530) == "ffffff"
}

test "a scoop lands where the cone was tilted, and is counted" {
  tab = open_page()
  click_at(tab, 160, 200)
  tab.click("Lock the tilt")
  let_it_drop(tab)
  expect color(tab, 180, 370) == "ff9dbb" and color(tab, 820, 370) != "ff9dbb"
  expect ledger(tab) == ["12", "12", "0"]
}
