// Coming to the page by the browser's Back or Forward, which is `reopen` in session.stet.
import test_tabs { BrowserTab, css, role, wait }
import ./helpers {
  begin, click_gaps, hold, hour_tab, in_gap, ledger, let_go, let_it_drop, lock_at, moment,
  open_page, pour_at, press_at, sky_over, visit_page,
}

with test_tabs

// A test can't go to another site. But any other address leaves this page alive for Back, as that
// would, and opens the game afresh.
fn open_by_address(tab: BrowserTab) { tab.visit("/?again") }

test "Back and Forward carry on the game that was played last" {
  set_time_limit(120s)
  tab = open_page()
  pour_at(tab, 5)
  expect ledger(tab) == ["12", "11", "1"]
  open_by_address(tab)
  for _ in 0..4 { pour_at(tab, 5) }
  tab.back()
  expect moment(tab) == "Piazza Vaniglia | 5 pm | Cone, pick your spot"
  expect tab.texts(css(".spoiled")) == ["3", "4"] and ledger(tab) == ["80", "68", "12"]
  expect tab.is_visible("Welcome back. It’s 5 pm.")
  press_at(tab, sky_over("B"))
  tab.forward()
  expect moment(tab) == "Piazza Vaniglia | 5 pm | Cone, pick your spot" and tab.value("Tilt") == "1"
  tab.reload()
  expect moment(tab) == "Piazza Vaniglia | 5 pm | Cone, pick your spot" and tab.value("Tilt") == "1"
}

test "a scoop that was left falling doesn't land after Back" {
  set_time_limit(120s)
  tab = open_page()
  for button in ["Lock the tilt", "Let it drop"] { tab.click(button) }
  wait(300ms)
  open_by_address(tab)
  let_it_drop(tab)
  for _ in 0..3 { pour_at(tab, 5) }
  tab.back()
  wait(10s)
  expect moment(tab) == "Piazza Vaniglia | 4 pm | Cone, pick your spot"
  expect ledger(tab) == ["60", "51", "9"]
  tab.reload()
  expect moment(tab) == "Piazza Vaniglia | 4 pm | Cone, pick your spot"
  expect ledger(tab) == ["60", "51", "9"]
}

type Doing =
  | nothing
  | dropping
  | rival_tilting
  | rival_sweeping
  | looking
  | choosing
  | reading
  | carrying
  | stepping

fn get_busy(tab: BrowserTab, doing: Doing) {
  if doing == :rival_sweeping { begin(tab, ["Sharp", "The cone"]) }
  lock_at(tab, 1)
  match doing {
    :nothing | :rival_sweeping => {}
    :dropping => tab.click("Let it drop")
    :rival_tilting => begin(tab, ["Sharp", "The sweeper"])
    :looking => tab.click(hour_tab("2 pm"))
    :choosing => tab.click("New game")
    :reading => tab.click("How to play")
    :carrying => {
      click_gaps(tab, "B4 C4")
      hold(tab, in_gap("B4", "C4"))
    }
    :stepping => tab.press("down")
  }

  wait(650ms)
}

fn all_that_is_kept(tab: BrowserTab) -> List<(Text, Text?)> {
  tab.stored_keys(:local).map(key => (key, tab.stored(:local, key)))
}

fn expect_alike(tab: BrowserTab, other: BrowserTab) {
  expect tab.screen() == other.screen() and all_that_is_kept(tab) == all_that_is_kept(other)
}

test "whatever was under way, a page that Back brings back is like one that's opened afresh" {
  set_time_limit(120s)
  (doing, has_played_since) = (Doing.all[each(0..9)], each(true, false))
  tab = open_page()
  get_busy(tab, doing)
  open_by_address(tab)
  if doing == :carrying { let_go(tab) }
  if has_played_since {
    begin(tab, ["Mango Market", "A friend"])
    pour_at(tab, 4)
    for button in ["Lock the tilt", "Mute"] { tab.click(button) }
  }

  fresh = visit_page(browser: "fresh", stored: all_that_is_kept(tab))
  tab.back()
  for time in [0s, 2s, 4s] {
    wait(time)
    expect_alike(tab, fresh)
  }

  for page in [tab, fresh] { click_gaps(page, "F6 F7") }
  expect_alike(tab, fresh)
}

test "Back doesn't lose a game that the browser wouldn't keep, until a later one is kept" {
  set_time_limit(120s)
  tab = open_page()
  tab.set_storage_full(true)
  pour_at(tab, 5)
  open_by_address(tab)
  expect ledger(tab) == ["0", "0", "0"]
  tab.back()
  expect ledger(tab) == ["12", "11", "1"] and tab.count(role(:alert)) == 0
  tab.forward()
  tab.set_storage_full(false)
  begin(tab, ["Mango Market"])
  tab.back()
  expect moment(tab) == "Mango Market | noon | Cone, pick your spot"
}
