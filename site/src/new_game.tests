import test_tabs { BrowserTab, wait }
import ./helpers { cart, click_gap, open_page }

with test_tabs

fn click_twice(tab: BrowserTab, target: Str) {
  tab.hover(target)
  for _ in 0..2 {
    tab.pointer_down()
    tab.pointer_up()
    wait(120ms)
  }
}

test "a double click on Cancel stands no board, and one on a gap still stands it and lifts it" {
  tab = open_page()
  for button in ["Lock the tilt", "New game"] { tab.click(button) }
  click_twice(tab, "Cancel")
  expect cart(tab) == "2 moves left · 5 boards in the cart"
  tab.reload()
  expect cart(tab) == "2 moves left · 5 boards in the cart"
  click_gap(tab, :piazza, "E4", "E5")
  expect cart(tab) == "1 move left · 4 boards in the cart"
  wait(120ms)
  click_gap(tab, :piazza, "E4", "E5")
  expect cart(tab) == "2 moves left · 5 boards in the cart"
}

test "a double click on Cancel or Start doesn't tilt the cone" {
  tab = open_page()
  tab.type("Tilt", "1")
  tab.click("New game")
  click_twice(tab, "Cancel")
  expect tab.value("Tilt") == "1"
  tab.click("New game")
  click_twice(tab, "Start")
  expect tab.is_visible("Cone, pick your spot") and tab.value("Tilt") == "5"
}
