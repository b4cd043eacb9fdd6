import test_tabs { css, wait }
import ./helpers { begin, boards, ledger, let_it_drop, lock_at, open_page, scoop }

with test_tabs

test "Sharp answers each of the cone's first three scoops, and keeps every table clean" {
  set_time_limit(120s)
  tab = open_page()
  begin(tab, ["Sharp", "The cone"])
  for (tilt, answer) in [
    (1, "B2–B3, J2–J3"),
    (9, "B2–B3, J2–J3, B4–C4, C4–C5"),
    (5, "B2–B3, B4–C4, C4–C5, D5–D6, D6–E6"),
  ] {
    lock_at(tab, tilt)
    wait(3s)
    expect boards(tab, :piazza) == answer
    let_it_drop(tab)
  }

  expect tab.has_text(css(".tables h2"), "8 tables clean") and ledger(tab) == ["42", "40", "2"]
}

test "Sleepy stands one board a round, or none, and the scoop can drop either way" {
  set_time_limit(120s)
  tab = open_page()
  begin(tab, ["Mango Market", "Sleepy", "The cone"])
  for (tilt, answer) in [(5, ""), (9, "D4–E4"), (1, "D4–E4, I4–I5")] {
    lock_at(tab, tilt)
    wait(3s)
    expect boards(tab, :market) == answer and tab.is_enabled("Let it drop")
    let_it_drop(tab)
  }

  expect ledger(tab) == ["42", "41", "1"]
}

test "Sharp's cone always opens at C in Pistachio Steps" {
  set_time_limit(120s)
  tab = open_page()
  for _ in 0..4 {
    begin(tab, ["Pistachio Steps", "Sharp", "The sweeper"])
    wait(3s)
    expect tab.is_visible("Sweeper, to your boards")
    expect scoop(tab) == "12 units of strawberry on C1. This scoop spoils table 1."
  }
}
