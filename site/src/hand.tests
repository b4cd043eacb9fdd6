import test_tabs { BrowserTab, css, wait }
import ./helpers {
  Place, cart, click_gaps, color, color_now, drag, forecast, hold, in_gap, let_go, let_it_drop,
  move_to, on_board, open_page, press_at, sky_over,
}

with test_tabs

const board = "0e8f7e"

// The cone is locked on B1, from where the scoop reaches table 1 through the gap B4–C4.
fn sweeper_turn() -> BrowserTab {
  tab = open_page()
  press_at(tab, sky_over("B"))
  tab.click("Lock the tilt")
  tab
}

test "dragging tilts the cone, but only until it's let go or locked" {
  tab = open_page()
  drag(tab, sky_over("F"), sky_over("K").shifted(70, 0))
  move_to(tab, sky_over("B"))
  tab.click("Lock the tilt")
  press_at(tab, sky_over("B"))
  expect tab.texts(css(".forecast b")) == ["12 units of strawberry on J1"]
}

test "a click stands a board that saves a table, and another lifts it" {
  tab = sweeper_turn()
  press_at(tab, in_gap("B4", "C4").shifted(5, -4))
  expect forecast(tab).starts_with("This scoop spoils no table.")
  expect cart(tab) == "1 move left · 4 boards in the cart"
    and color(tab, on_board("B4", "C4")) == board
  click_gaps(tab, "B4 C4")
  expect forecast(tab) == "This scoop spoils table 1."
  expect cart(tab) == "2 moves left · 5 boards in the cart"
    and color(tab, on_board("B4", "C4")) != board
}

test "a click with the right button stands no board" {
  tab = sweeper_turn()
  move_to(tab, in_gap("E4", "E5"))
  tab.right_click(css("canvas"))
  expect cart(tab) == "2 moves left · 5 boards in the cart"
  click_gaps(tab, "E4 E5")
  expect cart(tab) == "1 move left · 4 boards in the cart"
}

test "a click near the end of a board lifts it too" {
  tab = sweeper_turn()
  click_gaps(tab, "E1 E2")
  expect cart(tab) == "1 move left · 4 boards in the cart"

  // The board reaches 39 to either side of its middle.
  press_at(tab, on_board("E1", "E2").shifted(32, 0))
  expect cart(tab) == "2 moves left · 5 boards in the cart"
}

test "a click lifts a board from wherever its stripes are painted" {
  set_time_limit(120s)
  tab = sweeper_turn()
  tab.click("Mark in gold")

  // One of these boards runs across, and the other down.
  middle = in_gap("J5", each("J6", "K5"))
  press_at(tab, middle)
  var striped = List<Place>()
  wait(1s)
  for across in [-44.0, -36.0, -26.0, -3.0, 3.0, 26.0, 36.0, 44.0] {
    for down in [-36.0, -29.0, -9.0, 1.0, 23.0, 30.0] {
      place = middle.shifted(across, down)
      if color_now(tab, place) is "0e8f7e" | "fffdf5" { striped.push(place) }
    }
  }

  expect striped.size >= 4
  for stripe in striped {
    press_at(tab, stripe)
    expect cart(tab) == "2 moves left · 5 boards in the cart"
    press_at(tab, middle)
  }
}

test "topped boards turn red, a third move is refused, and the moves can be taken back" {
  tab = sweeper_turn()
  click_gaps(tab, "B1 C1, B1 B2")
  expect forecast(tab) == "This scoop tops 2 boards and spoils table 1."
  expect color(tab, on_board("B1", "B2")) == "dc2626"
  click_gaps(tab, "B4 C4")
  expect tab.has_text(css(".toast"), "No moves left") and color(tab, on_board("B4", "C4")) != board
  tab.click("Take back")
  expect cart(tab) == "2 moves left · 5 boards in the cart" and tab.is_disabled("Take back")
}

test "a board from an earlier round can be dragged to another gap, or off the square" {
  tab = sweeper_turn()
  click_gaps(tab, "B4 C4")
  let_it_drop(tab)
  tab.click("Lock the tilt")
  drag(tab, in_gap("B4", "C4"), in_gap("I4", "J4"))
  expect color(tab, on_board("B4", "C4")) != board and color(tab, on_board("I4", "J4")) == board
  expect cart(tab) == "1 move left · 4 boards in the cart"
  drag(tab, in_gap("I4", "J4"), sky_over("J"))
  expect cart(tab) == "2 moves left · 5 boards in the cart"
}

test "a drag that outlasts the turn does nothing" {
  tab = sweeper_turn()
  click_gaps(tab, "B4 C4")
  hold(tab, in_gap("B4", "C4"))
  move_to(tab, in_gap("I4", "J4"))
  tab.press_in("Let it drop", "enter")
  wait(5s)
  tab.press_in("Lock the tilt", "enter")
  let_go(tab)
  expect cart(tab) == "2 moves left · 4 boards in the cart"
}

test "a second finger doesn't disturb the first" {
  tab = sweeper_turn()
  hold(tab, in_gap("B4", "C4"), :finger)
  press_at(tab, in_gap("I4", "J4"), :second_finger)
  let_go(tab, :finger)
  expect color(tab, on_board("B4", "C4")) == board and color(tab, on_board("I4", "J4")) != board
}
