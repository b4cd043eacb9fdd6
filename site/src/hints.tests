import test_tabs { BrowserTab, css }
import ./helpers {
  begin, boards, cart, click_gaps, color, come_back_to_an_empty_cart, forecast, in_gap, in_picture,
  let_it_drop, lock_at, open_page, pour_at,
}

with test_tabs

const gold = "ffd23f"

test "the first hint for the sweeper is marked, and building it saves the table" {
  tab = open_page()
  lock_at(tab, 1)

  // Every way down from the top terrace passes B3, E5, G5 or J3.
  expect tab.texts(css(".marked b")) == ["4 boards seal all 8 tables"]
  expect tab.texts(css(".marked .sr-only")) == ["B2–B3, J2–J3, E4–E5, G4–G5"]
  for (a, b) in [("B2", "B3"), ("J2", "J3"), ("E4", "E5"), ("G4", "G5")] {
    expect color(tab, in_gap(a, b)) == gold
  }

  tab.click(css(".marked button", text: "Build 2"))
  expect cart(tab) == "0 moves left · 3 boards in the cart"
  expect forecast(tab).contains("spoils no table")
  expect tab.has_text(css(".marked small"), "2 to place.")
  expect color(tab, in_gap("B2", "B3")) != gold and color(tab, in_gap("E4", "E5")) == gold
  tab.click("Mark in gold")
  expect color(tab, in_gap("E4", "E5")) != gold
}

test "a line is only called complete once all its boards stand" {
  tab = open_page()
  tab.click("Lock the tilt")
  tab.click(css(".marked .small"))
  expect not tab.has_text(css(".marked small"), "Complete.")
  let_it_drop(tab)
  lock_at(tab, 1)
  tab.click(css(".marked .small"))
  expect tab.has_text(css(".marked small"), "Complete.")
  expect cart(tab) == "0 moves left · 1 board in the cart"
  let_it_drop(tab)
  tab.click("Lock the tilt")
  expect tab.texts(css(".marked small")) == ["Complete. But this scoop tops it!"]
  expect forecast(tab).starts_with("This scoop tops 1 board")
}

test "a hint tells the cone where and when a line gives way, and aims there" {
  tab = open_page()
  expect tab.texts(css(".marked small")) == ["4 to place. Pouring at B tops it at 1 pm."]
  tab.click(css(".marked .small"))
  expect tab.texts(css(".forecast b")) == ["12 units of strawberry on B1"]
}

test "choosing a hint gilds just the stones that it shelters" {
  tab = open_page()
  lock_at(tab, 1)
  tab.click("Mark in gold")
  (b7, e7) = (color(tab, in_picture(160, 722)), color(tab, in_picture(400, 722)))
  tab.click("Mark in gold")
  tab.click(css(".hint b", text: "3 boards seal tables 1, 5 and 7"))
  expect color(tab, in_picture(160, 722)) != b7 and color(tab, in_picture(400, 722)) == e7
}

test "a line that can't be finished in this round is begun where the scoop runs" {
  tab = open_page()
  begin(tab, ["Mango Market"])
  pour_at(tab, 9)
  tab.click("Lock the tilt")
  expect tab.texts(css(".marked .sr-only")) == ["A4–B4, I4–I5, I5–J5, F7–F8"]
  expect forecast(tab) == "This scoop spoils table 4."
  tab.click(css(".marked button", text: "Build 2"))
  expect forecast(tab).starts_with("This scoop spoils no table.")
}

test "a double click on Build builds that line, and no other" {
  set_time_limit(120s)
  tab = open_page()
  for tilt in [1, 7] {
    lock_at(tab, tilt)
    tab.click(css(".marked .small"))
    let_it_drop(tab)
  }

  tab.click("Lock the tilt")
  before = tab.texts(css(".hint b"))
  expect tab.has_text(css(".hint:last-child small"), "2 to place.")
  tab.double_click(css(".hint:last-child .small"))
  expect tab.texts(css(".hint:last-child .small")) == ["Built"]
  expect tab.texts(css(".hint b")) == before
}

test "a hint warns when this scoop gets in before its line can be finished" {
  set_time_limit(120s)
  tab = open_page()
  begin(tab, ["Pistachio Steps"])
  for tilt in [5, 1, 1] { pour_at(tab, tilt) }

  lock_at(tab, 2)
  tab.click(css(".hint:nth-child(2) .plain"))
  expect tab.texts(css(".marked .plain > *")) == [
    "5 boards seal tables 3, 4, 6, 7 and 8",
    "E4–E5, B6–C6, B6–B7, H6–H7, J7–J8",
    "5 to place. But this scoop gets in first!",
  ]
  tab.click(css(".marked button", text: "Build 2"))
  expect tab.attribute(css(".tables li:nth-child(4)"), "aria-label")
    == "Table 4 at C6, threatened, would be spoiled at 3 pm"
}

// By 3 pm on Pistachio Steps, all five boards stand. The one that can best be spared is E4–E5 with
// the cone on D1, and I5–J5 with it on B1 or C1.
fn page_with_an_empty_cart() -> BrowserTab {
  tab = open_page()
  begin(tab, ["Pistachio Steps"])
  for (tilt, gaps) in [(4, "E4 E5, I5 J5"), (9, "E7 E8, C1 D1"), (6, "H7 H8, E7 E8, G1 H1")] {
    lock_at(tab, tilt)
    click_gaps(tab, gaps, :steps)
    let_it_drop(tab)
  }

  tab
}

test "with an empty cart, the cone's hints stay as they were when it aims" {
  set_time_limit(120s)
  tab = page_with_an_empty_cart()
  tab.type("Tilt", "3")
  hints = tab.texts(css(".hint small"))
  expect hints[0] == "1 to place. Pouring at C tops it at 6 pm."
  tab.click(css(".hint:first-child .small"))
  expect tab.value("Tilt") == "2" and tab.texts(css(".hint small")) == hints
}

test "a line that's built from an empty cart holds until the hour that its hint gave" {
  set_time_limit(120s)
  tab = page_with_an_empty_cart()
  lock_at(tab, 1)
  expect cart(tab) == "2 moves left · 0 boards in the cart"
  expect tab.texts(css(".marked .plain > *"))
    == ["1 board seals table 6", "A8–B8", "1 to place. Pouring at C tops it at 6 pm."]
  tab.click(css(".marked button", text: "Build"))
  expect cart(tab) == "1 move left · 0 boards in the cart"
  expect tab.texts(css(".marked small")) == ["Complete. Pouring at C tops it at 6 pm."]
  for _ in 3..6 {
    let_it_drop(tab)
    lock_at(tab, 2)
  }

  table = css(".tables li:nth-child(6)")
  expect tab.has_text(css(".day h2"), "It’s 6 pm")
  expect tab.attribute(table, "aria-label") == "Table 6 at A8, threatened, would be spoiled at 6 pm"
  let_it_drop(tab)
  expect tab.attribute(table, "aria-label") == "Table 6 at A8, spoiled"
}

test "with an empty cart, Build takes the two boards that would be missed least" {
  set_time_limit(120s)
  tab = come_back_to_an_empty_cart()
  hint = css(".hint:nth-child(2) :is(b, small)")
  expect tab.texts(hint)
    == ["3 boards seal tables 1, 5 and 7", "2 to place. Pouring at B tops it at 4 pm."]
  tab.click(css(".hint:nth-child(2) button", text: "Build"))
  expect boards(tab, :piazza) == "B2–B3, E4–E5, G4–G5, C5–D5, D8–E8"
  expect tab.texts(hint)[1] == "Complete. Pouring at B tops it at 4 pm."
}
