import test_tabs { css, wait }
import ./helpers {
  begin, cart, click_gaps, fates, has_board, hold, hour_tab, in_gap, ledger, let_go, lock_at,
  open_hours, open_page, outlook, pour_at, scoop,
}

with test_tabs

test "a later hour has its own tables, totals and forecast, and no hints or outlook" {
  tab = open_page()
  expect tab.is_visible("Narrowest places") and tab.is_visible("Aim at F")
  tab.click(hour_tab("5 pm"))
  expect tab.texts(css(".spoiled")) == ["3", "4"] and tab.texts(css(".threatened")) == ["7"]
  expect ledger(tab) == ["80", "68", "12"]
  expect scoop(tab) == "22 units of mint on F1. This scoop spoils table 7. The drains take 4."
  expect tab.attribute(css("canvas"), "aria-label")
    == "Piazza Vaniglia, under a giant ice cream cone. Only foreseen: 5 pm"
  expect not tab.is_visible("Narrowest places") and not tab.is_visible("Aim at F")
  expect outlook(tab).is_empty() and fates(tab) == "-, -, -, -, -, -, -, -"
  tab.click("Back to now")
  expect ledger(tab) == ["0", "0", "0"] and tab.is_visible("Lock the tilt")
}

test "no hour after the foreseen end can be chosen" {
  tab = open_page()
  begin(tab, ["Pistachio Steps"])
  expect open_hours(tab) == "noon, 1 pm, 2 pm, 3 pm, 4 pm, 5 pm, 6 pm, 7 pm"
  tab.click("Aim at H")
  expect open_hours(tab) == "noon, 1 pm, 2 pm, 3 pm, 4 pm, 5 pm"
}

test "the sweeper can do nothing in another hour, and comes back to the turn as it was" {
  set_time_limit(120s)
  tab = open_page()
  lock_at(tab, 1)
  click_gaps(tab, "B2 B3")
  tab.press("down")
  tab.click(hour_tab("2 pm"))
  expect has_board(tab, "B2", "B3") and ledger(tab) == ["26", "25", "1"]
  expect scoop(tab).starts_with("16 units of pistachio on E1. This scoop spoils table 3.")

  click_gaps(tab, "J2 J3")
  for key in "e z s".words() { tab.press(key) }
  wait(5s)
  expect not has_board(tab, "J2", "J3") and ledger(tab) == ["26", "25", "1"]
  tab.press("escape")
  expect tab.has_text(css(".day h2"), "It’s noon") and ledger(tab) == ["0", "0", "0"]
  expect has_board(tab, "B2", "B3") and cart(tab) == "1 move left · 4 boards in the cart"
  tab.click("Take back")
  expect outlook(tab)[0] == "Pouring at J wins at 5 pm."
}

test "the cone can't be tilted or locked in another hour" {
  tab = open_page()
  tab.tap(hour_tab("2 pm"))
  click_gaps(tab, "J2 J3")
  for key in "left e".words() { tab.press(key) }
  expect scoop(tab).starts_with("16 units of pistachio on F1")
  tab.tap(hour_tab("noon"))
  expect tab.value("Tilt") == "5" and tab.is_visible("Lock the tilt")
}

test "the arrows step through the hours without tilting the cone, until Escape" {
  tab = open_page()
  tab.press_in(hour_tab("noon"), "right")
  expect scoop(tab).starts_with("14 units of vanilla on F1")
  tab.press("left")
  expect scoop(tab).starts_with("12 units of strawberry on F1")
  for key in "right escape left".words() { tab.press(key) }
  expect scoop(tab).starts_with("12 units of strawberry on E1")
}

test "a drag is dropped when another finger chooses an hour" {
  tab = open_page()
  tab.click("Lock the tilt")
  hold(tab, in_gap("B4", "C4"), :finger)
  tab.press_in(hour_tab("noon"), "right")
  tab.press("escape")
  let_go(tab, :finger)
  expect cart(tab) == "2 moves left · 5 boards in the cart"
}

test "no hour can be chosen while the page moves or a scoop drops" {
  tab = open_page()
  begin(tab, ["Sharp", "The cone"])
  lock_at(tab, 1)
  expect tab.is_visible("The sweeper is running…") and open_hours(tab) == ""
  wait(3s)
  tab.click(hour_tab("1 pm"))
  tab.press("e")
  tab.click("Back to now")
  tab.click("Let it drop")
  expect tab.is_visible("Look out below!") and open_hours(tab) == ""
  wait(5s)

  // A new game leaves the hour that was being looked at.
  tab.click(hour_tab("noon"))
  begin(tab, ["The sweeper"])
  expect tab.is_visible("The cone is tilting…") and open_hours(tab) == ""
  wait(3s)
  expect open_hours(tab).starts_with("noon, 1 pm")
}

test "once the game is over, just the hours that were played can be chosen" {
  set_time_limit(120s)
  tab = open_page()
  begin(tab, ["Sleepy", "The cone"])
  for tilt in [1, 1, 1, 9, 9, 9, 9] { pour_at(tab, tilt) }
  expect open_hours(tab) == "noon, 1 pm, 2 pm, 3 pm, 4 pm, 5 pm, 6 pm"
  expect tab.count(css(".day [aria-selected=true]")) == 0
  tab.press_in(css(".day [tabindex='0']"), "enter")
  expect tab.is_visible("Past: noon") and not tab.is_visible("The cone takes the square")
  tab.double_click("Back to now")
  expect tab.is_visible("The cone takes the square")
}
