import test_tabs { BrowserTab, css, wait }
import ./helpers { cart, click_at, color, color_now, forecast, let_it_drop, open_page, point }

with test_tabs

const board = "0e8f7e"

// The cone is locked on B1. The gap B4–C4 is at (200, 539), and I4–J4 is at (760, 539).
fn sweeper_turn() -> BrowserTab {
  tab = open_page()
  click_at(tab, 160, 200)
  tab.click("Lock the tilt")
  tab
}

test "dragging tilts the cone, but only until it's let go or locked" {
  tab = open_page()
  point(tab, 480, 150)
  tab.pointer_down()
  point(tab, 950, 150)
  tab.pointer_up()
  point(tab, 160, 150)
  tab.click("Lock the tilt")
  click_at(tab, 160, 150)
  expect tab.texts(css(".forecast b")) == ["12 units of strawberry on J1"]
}

test "a click stands a board that saves a table, and another lifts it" {
  tab = sweeper_turn()
  click_at(tab, 205, 535)
  expect forecast(tab).starts_with("This scoop spoils no table.")
  expect cart(tab) == "1 move left · 4 boards in the cart" and color(tab, 200, 535) == board
  click_at(tab, 200, 539)
  expect forecast(tab) == "This scoop spoils table 1."
  expect cart(tab) == "2 moves left · 5 boards in the cart" and color(tab, 200, 535) != board
}

test "a click with the right button stands no board" {
  tab = sweeper_turn()

  // This is between E4 and E5.
  point(tab, 400, 566)
  tab.right_click(css("canvas"))
  expect cart(tab) == "2 moves left · 5 boards in the cart"
  click_at(tab, 400, 566)
  expect cart(tab) == "1 move left · 4 boards in the cart"
}

test "a click near the end of a board lifts it too" {
  tab = sweeper_turn()

  // The board at E1–E2 runs from 361 to 439.
  click_at(tab, 400, 388)
  expect cart(tab) == "1 move left · 4 boards in the cart"
  click_at(tab, 432, 384)
  expect cart(tab) == "2 moves left · 5 boards in the cart"
}

test "a click lifts a board from wherever its stripes are painted" {
  set_time_limit(120s)
  tab = sweeper_turn()
  tab.click("Mark in gold")

  // These are the middles of J5–J6, which runs across, and of J5–K5, which runs down.
  (x, y) = [(800.0, 624.0), (840.0, 593.0)][each(0..2)]
  click_at(tab, x, y)
  var striped = List<(F64, F64)>()
  wait(1s)
  for across in [-44.0, -36.0, -26.0, -3.0, 3.0, 26.0, 36.0, 44.0] {
    for down in [-36.0, -29.0, -9.0, 1.0, 23.0, 30.0] {
      is_striped = color_now(tab, x + across, y + down) is "0e8f7e" | "fffdf5"
      if is_striped { striped.push((x + across, y + down)) }
    }
  }

  expect striped.size >= 4
  for (stripe_x, stripe_y) in striped {
    click_at(tab, stripe_x, stripe_y)
    expect cart(tab) == "2 moves left · 5 boards in the cart"
    click_at(tab, x, y)
  }
}

test "topped boards turn red, a third move is refused, and the moves can be taken back" {
  tab = sweeper_turn()
  click_at(tab, 200, 361)
  click_at(tab, 160, 388)
  expect forecast(tab) == "This scoop tops 2 boards and spoils table 1."
  expect color(tab, 160, 384) == "dc2626"
  click_at(tab, 200, 539)
  expect tab.has_text(css(".toast"), "No moves left") and color(tab, 200, 535) != board
  tab.click("Take back")
  expect cart(tab) == "2 moves left · 5 boards in the cart" and tab.is_disabled("Take back")
}

test "a board from an earlier round can be dragged to another gap, or off the square" {
  tab = sweeper_turn()
  click_at(tab, 200, 539)
  let_it_drop(tab)
  tab.click("Lock the tilt")
  point(tab, 200, 539)
  tab.pointer_down()
  point(tab, 760, 539)
  tab.pointer_up()
  expect color(tab, 200, 535) != board and color(tab, 760, 535) == board
  expect cart(tab) == "1 move left · 4 boards in the cart"
  tab.pointer_down()
  point(tab, 760, 100)
  tab.pointer_up()
  expect cart(tab) == "2 moves left · 5 boards in the cart"
}

test "a drag that outlasts the turn does nothing" {
  tab = sweeper_turn()
  click_at(tab, 200, 539)
  tab.pointer_down()
  point(tab, 760, 539)
  tab.press_in("Let it drop", "enter")
  wait(5s)
  tab.press_in("Lock the tilt", "enter")
  tab.pointer_up()
  expect cart(tab) == "2 moves left · 4 boards in the cart"
}

test "a second finger doesn't disturb the first" {
  tab = sweeper_turn()
  scale = tab.bounding_box(css("canvas")).width / 960.0
  tab.finger_down(css("canvas"), 200.0 * scale, 539.0 * scale)
  tab.finger_down(css("canvas"), 760.0 * scale, 539.0 * scale, finger: 2)
  tab.finger_up(finger: 2)
  tab.finger_up()
  expect color(tab, 200, 535) == board and color(tab, 760, 535) != board
}
