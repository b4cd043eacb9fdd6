import test_tabs { BrowserTab, css, wait }
import ./helpers {
  begin, cart, choices, click_gaps, color, has_board, hour_tab, in_picture, ledger, let_it_drop,
  lock_at, moment, notices, open_hours, open_page, outlook, pour_at, scoop, visit_page,
}

with test_tabs

fn play_to_two_pm() -> BrowserTab {
  tab = open_page()
  lock_at(tab, 1)
  click_gaps(tab, "B2 B3")
  let_it_drop(tab)
  lock_at(tab, 4)
  click_gaps(tab, "E4 E5, G4 G5")
  let_it_drop(tab)
  tab.type("Tilt", "9")
  tab
}

fn has_three_boards(tab: BrowserTab) -> Bool {
  has_board(tab, "B2", "B3") and has_board(tab, "E4", "E5") and has_board(tab, "G4", "G5")
}

test "a game carries on after a reload, and its earlier hours can be played from later" {
  set_time_limit(180s)
  tab = play_to_two_pm()
  expect notices(tab) == ""
  tab.reload()
  expect tab.is_visible("Welcome back. It’s 2 pm.")
  expect moment(tab) == "Piazza Vaniglia | 2 pm | Cone, pick your spot" and tab.value("Tilt") == "9"
  expect has_three_boards(tab) and ledger(tab) == ["26", "25", "1"]
  expect scoop(tab) == "16 units of pistachio on J1. This scoop spoils table 2. The drains take 1."
  expect outlook(tab) == [
    "Pouring at J leaves 4 tables clean at sunset.",
    "The sharpest tilt is E, which wins at 7 pm.",
  ]

  // The cream on B1 is still strawberry.
  expect color(tab, in_picture(180, 370)) == "ff9dbb"
  tab.click("Lock the tilt")
  let_it_drop(tab)
  expect tab.has_text(css(".day h2"), "It’s 3 pm") and tab.texts(css(".spoiled")) == ["2"]
  expect ledger(tab) == ["42", "40", "2"] and notices(tab) == ""

  tab.close()
  later = visit_page()
  expect later.is_visible("Welcome back. It’s 3 pm.")
  later.click(hour_tab("1 pm"))
  expect has_three_boards(later) and ledger(later) == ["12", "12", "0"]
  expect scoop(later) == "14 units of vanilla on E1. This scoop spoils no table. The drains take 1."
  later.click("Play from here")
  expect moment(later) == "Piazza Vaniglia | 1 pm | Cone, pick your spot"
  expect later.value("Tilt") == "4" and has_board(later, "B2", "B3")
  expect not has_board(later, "E4", "E5") and not has_board(later, "G4", "G5")
}

test "a locked tilt stays locked" {
  tab = open_page()
  begin(tab, ["Pistachio Steps"])
  lock_at(tab, 7)
  tab.reload()
  expect moment(tab) == "Pistachio Steps | noon | Sweeper, to your boards" and notices(tab) == ""
  expect scoop(tab).starts_with("12 units of strawberry on H1. This scoop spoils table 2.")
  expect outlook(tab)[0] == "Pouring at C wins at 4 pm."
}

test "a reload gives no moves back, but Take back still does, and the page opens at the present" {
  set_time_limit(120s)
  tab = open_page()
  lock_at(tab, 1)
  click_gaps(tab, "B2 B3")
  let_it_drop(tab)
  lock_at(tab, 4)
  click_gaps(tab, "E4 E5")
  tab.click(hour_tab("noon"))
  tab.reload()
  expect moment(tab) == "Piazza Vaniglia | 1 pm | Sweeper, to your boards"
  expect tab.is_visible("Welcome back. It’s 1 pm.")
  expect cart(tab) == "1 move left · 3 boards in the cart"
  tab.click("Take back")
  tab.reload()
  expect cart(tab) == "2 moves left · 4 boards in the cart" and has_board(tab, "B2", "B3")
}

test "a scoop that was dropping is back in the cone, and drops just once" {
  set_time_limit(120s)
  tab = open_page()
  tab.click("Lock the tilt")
  for time in [100ms, 1s] {
    tab.click("Let it drop")
    wait(time)
    expect tab.is_visible("Look out below!")
    tab.reload()
    wait(3s)
    expect moment(tab) == "Piazza Vaniglia | noon | Sweeper, to your boards"
    expect ledger(tab) == ["0", "0", "0"]
  }

  // It comes to rest while another app is in front.
  tab.click("Let it drop")
  tab.hide()
  wait(5s)
  tab.close()
  expect ledger(visit_page()) == ["12", "11", "1"]
}

test "a finished game comes back finished, until Play again replaces it" {
  set_time_limit(120s)
  tab = open_page()
  begin(tab, ["Pistachio Steps"])
  for _ in 0..6 { pour_at(tab, 7) }
  tab.reload()
  expect tab.is_visible("After the 5 pm scoop, 5 of the 8 tables stand in cream.")
  expect ledger(tab) == ["102", "97", "5"] and notices(tab) == ""
  expect open_hours(tab) == "noon, 1 pm, 2 pm, 3 pm, 4 pm, 5 pm"
  tab.click("Play again")
  tab.reload()
  expect moment(tab) == "Pistachio Steps | noon | Cone, pick your spot"
  expect ledger(tab) == ["0", "0", "0"]
}

test "a game that lasted until sunset comes back with its ending" {
  set_time_limit(120s)
  tab = open_page()
  for _ in 0..8 { pour_at(tab, 1) }
  tab.reload()
  expect tab.is_visible("The sun has set, with 4 of the 8 tables still clean.")
  expect ledger(tab) == ["152", "132", "20"] and notices(tab) == "" and tab.is_visible("Play again")
}

test "Start replaces the kept game, and Cancel doesn't" {
  set_time_limit(120s)
  tab = open_page()
  begin(tab, ["Mango Market", "Sharp", "The cone"])
  for _ in 0..2 { pour_at(tab, 5) }
  tab.reload()
  for button in ["New game", "Piazza Vaniglia", "Cancel"] { tab.click(button) }
  tab.reload()
  expect moment(tab) == "Mango Market | 2 pm | Cone, pick your spot"
  begin(tab, ["Piazza Vaniglia"])
  tab.reload()
  expect moment(tab) == "Piazza Vaniglia | noon | Cone, pick your spot"
  expect choices(tab) == "Piazza Vaniglia, Sharp, The cone" and ledger(tab) == ["0", "0", "0"]
  tab.click("Lock the tilt")
  expect cart(tab) == "2 moves left · 5 boards in the cart"
}

test "a new game stops a scoop in the air, and a rival in mid-move" {
  tab = open_page()
  tab.click("Lock the tilt")
  tab.click("Let it drop")
  begin(tab, ["Sharp", "The cone"])
  lock_at(tab, 1)
  begin(tab, ["A friend"])
  tab.click("Lock the tilt")
  wait(6s)
  expect ledger(tab) == ["0", "0", "0"] and cart(tab) == "2 moves left · 5 boards in the cart"
}
