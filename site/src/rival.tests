import test_tabs { BrowserTab, becomes_true, css, wait }
import ./helpers {
  begin, boards, cart, click_gaps, fates, forecast, ledger, let_it_drop, lock_at, moment, open_page,
  outlook, pour_at, scoop, visit_page,
}

with test_tabs

test "Sharp answers each of the cone's first three scoops, and keeps every table clean" {
  set_time_limit(120s)
  tab = open_page()
  begin(tab, ["Sharp", "The cone"])
  for (tilt, answer) in [
    (1, "B2–B3, J2–J3"),
    (9, "B2–B3, J2–J3, B4–C4, C4–C5"),
    (5, "B2–B3, B4–C4, C4–C5, D5–D6, D6–E6"),
  ] {
    lock_at(tab, tilt)
    wait(3s)
    expect boards(tab, :piazza) == answer
    let_it_drop(tab)
  }

  expect tab.has_text(css(".tables h2"), "8 tables clean") and ledger(tab) == ["42", "40", "2"]
}

test "Sleepy stands one board a round, or none, and the scoop can drop either way" {
  set_time_limit(120s)
  tab = open_page()
  begin(tab, ["Mango Market", "Sleepy", "The cone"])
  for (tilt, answer) in [(5, ""), (9, "D4–E4"), (1, "D4–E4, I4–I5")] {
    lock_at(tab, tilt)
    wait(3s)
    expect boards(tab, :market) == answer and tab.is_enabled("Let it drop")
    let_it_drop(tab)
  }

  expect ledger(tab) == ["42", "41", "1"]
}

test "Sharp's cone always opens at C in Pistachio Steps" {
  set_time_limit(120s)
  tab = open_page()
  for _ in 0..4 {
    begin(tab, ["Pistachio Steps", "Sharp", "The sweeper"])
    wait(3s)
    expect tab.is_visible("Sweeper, to your boards")
    expect scoop(tab) == "12 units of strawberry on C1. This scoop spoils table 1."
  }
}

test "a first visit opens as the sweeper, who can do nothing until the cone has tilted" {
  tab = visit_page()
  expect tab.is_visible("The cone is tilting…") and tab.is_disabled("Let it drop")
  click_gaps(tab, "B4 C4")
  wait(3s)
  expect tab.is_visible("Sweeper, to your boards")
  expect cart(tab) == "2 moves left · 5 boards in the cart"
}

test "the page's sweeper answers a threat, and the cone's player can't touch the boards" {
  tab = open_page()
  begin(tab, ["Sharp", "The cone"])
  tab.type("Tilt", "1")
  expect forecast(tab) == "This scoop spoils table 1."
  tab.click("Lock the tilt")
  wait(3s)
  expect tab.is_visible("The sweeper is ready") and forecast(tab).contains("spoils no table")
  before = cart(tab)
  click_gaps(tab, "I4 J4")
  expect cart(tab) == before and tab.count(css(".toast")) == 0
}

// What the page's sweeper has done. The hints count the gaps that it has filled.
fn sweeping(tab: BrowserTab) -> List<Text> {
  [moment(tab), cart(tab), scoop(tab), fates(tab)] + outlook(tab) + tab.texts(css(".hint"))
}

test "the page's boards stand where they stood, and it sweeps on as it would have" {
  set_time_limit(180s)
  steady = visit_page(browser: "steady")
  reloaded = visit_page()
  for tab in [steady, reloaded] {
    begin(tab, ["Mango Market", "Sharp", "The cone"])
    for _ in 0..2 { pour_at(tab, 5) }
  }

  reloaded.reload()
  expect moment(reloaded) == "Mango Market | 2 pm | Cone, pick your spot"
  expect ledger(reloaded) == ["26", "25", "1"] and sweeping(reloaded) == sweeping(steady)
  for tab in [steady, reloaded] { tab.click("Lock the tilt") }
  wait(3s)
  expect reloaded.is_visible("The sweeper is ready") and sweeping(reloaded) == sweeping(steady)
  expect reloaded.stored(:local, "great-cone-game") == steady.stored(:local, "great-cone-game")
}

test "reloads during the page's sweep, and after it, give it no other moves" {
  set_time_limit(120s)
  (rival, moves_left) = [("Sleepy", "1 move left"), ("Sharp", "0 moves left")][each(0..2)]
  tab = open_page()
  begin(tab, [rival, "The cone"])
  lock_at(tab, 1)
  wait(3s)
  undisturbed = (sweeping(tab), tab.stored(:local, "great-cone-game"))
  expect cart(tab).starts_with(moves_left)

  begin(tab, [])
  lock_at(tab, 1)
  tab.reload()
  expect tab.is_visible("The sweeper is running…")
  expect becomes_true(1s, () => cart(tab).starts_with("1 move left"))
  tab.reload()
  wait(3s)
  expect (sweeping(tab), tab.stored(:local, "great-cone-game")) == undisturbed
  tab.reload()
  expect tab.is_visible("The sweeper is ready")
  wait(3s)
  expect (sweeping(tab), tab.stored(:local, "great-cone-game")) == undisturbed
}

test "once the page's cone has tilted, a reload doesn't let it choose again" {
  set_time_limit(120s)
  tab = visit_page()
  wait(3s)

  // At 1 pm, Sleepy tilts at random.
  tab.click("Let it drop")
  expect becomes_true(5s, () => tab.is_visible("The cone is tilting…"))
  unmoved = scoop(tab)
  expect becomes_true(1s, () => scoop(tab) != unmoved)
  tilted = scoop(tab)
  for _ in 0..4 {
    tab.reload()
    wait(600ms)
    expect moment(tab) == "Piazza Vaniglia | 1 pm | The cone is tilting…" and scoop(tab) == tilted
  }

  wait(3s)
  expect tab.is_visible("Sweeper, to your boards") and scoop(tab) == tilted
}
