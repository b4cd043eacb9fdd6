import test_tabs { BrowserTab, becomes_true, css, role, wait }
import ./helpers {
  begin, cart, click_gaps, color, fates, has_board, hold, hour_tab, in_gap, in_picture, ledger,
  let_go, let_it_drop, lock_at, notices, open_hours, open_page, outlook, pour_at, press_at, scoop,
  sky_over, stars, visit_page,
}

with test_tabs

// The square, the hour and whose turn it is.
fn moment(tab: BrowserTab) -> Text {
  picture = tab.attribute(css("canvas"), "aria-label") else panic("the picture has no label")
  hour = tab.texts(css(".day .now")).join("")
  "{picture.cut(',').0} | {hour} | {tab.texts(css(".turn h2")).join("")}"
}

// The square, rival and side that New game offers.
fn choices(tab: BrowserTab) -> Text {
  tab.click("New game")
  pressed = tab.texts(css(".choices [aria-pressed=true] b")).join(", ")
  tab.click("Cancel")
  pressed
}

fn play_to_two_pm() -> BrowserTab {
  tab = open_page()
  lock_at(tab, 1)
  click_gaps(tab, "B2 B3")
  let_it_drop(tab)
  lock_at(tab, 4)
  click_gaps(tab, "E4 E5, G4 G5")
  let_it_drop(tab)
  tab.type("Tilt", "9")
  tab
}

fn has_three_boards(tab: BrowserTab) -> Bool {
  has_board(tab, "B2", "B3") and has_board(tab, "E4", "E5") and has_board(tab, "G4", "G5")
}

test "a game carries on after a reload, and its earlier hours can be played from later" {
  set_time_limit(180s)
  tab = play_to_two_pm()
  expect notices(tab) == ""
  tab.reload()
  expect tab.is_visible("Welcome back. It’s 2 pm.")
  expect moment(tab) == "Piazza Vaniglia | 2 pm | Cone, pick your spot" and tab.value("Tilt") == "9"
  expect has_three_boards(tab) and ledger(tab) == ["26", "25", "1"]
  expect scoop(tab) == "16 units of pistachio on J1. This scoop spoils table 2. The drains take 1."
  expect outlook(tab) == [
    "Pouring at J leaves 4 tables clean at sunset.",
    "The sharpest tilt is E, which wins at 7 pm.",
  ]

  // The cream on B1 is still strawberry.
  expect color(tab, in_picture(180, 370)) == "ff9dbb"
  tab.click("Lock the tilt")
  let_it_drop(tab)
  expect tab.has_text(css(".day h2"), "It’s 3 pm") and tab.texts(css(".spoiled")) == ["2"]
  expect ledger(tab) == ["42", "40", "2"] and notices(tab) == ""

  tab.close()
  later = visit_page()
  expect later.is_visible("Welcome back. It’s 3 pm.")
  later.click(hour_tab("1 pm"))
  expect has_three_boards(later) and ledger(later) == ["12", "12", "0"]
  expect scoop(later) == "14 units of vanilla on E1. This scoop spoils no table. The drains take 1."
  later.click("Play from here")
  expect moment(later) == "Piazza Vaniglia | 1 pm | Cone, pick your spot"
  expect later.value("Tilt") == "4" and has_board(later, "B2", "B3")
  expect not has_board(later, "E4", "E5") and not has_board(later, "G4", "G5")
}

test "a locked tilt stays locked" {
  tab = open_page()
  begin(tab, ["Pistachio Steps"])
  lock_at(tab, 7)
  tab.reload()
  expect moment(tab) == "Pistachio Steps | noon | Sweeper, to your boards" and notices(tab) == ""
  expect scoop(tab).starts_with("12 units of strawberry on H1. This scoop spoils table 2.")
  expect outlook(tab)[0] == "Pouring at C wins at 4 pm."
}

test "a reload gives no moves back, but Take back still does, and the page opens at the present" {
  set_time_limit(120s)
  tab = open_page()
  lock_at(tab, 1)
  click_gaps(tab, "B2 B3")
  let_it_drop(tab)
  lock_at(tab, 4)
  click_gaps(tab, "E4 E5")
  tab.click(hour_tab("noon"))
  tab.reload()
  expect moment(tab) == "Piazza Vaniglia | 1 pm | Sweeper, to your boards"
  expect tab.is_visible("Welcome back. It’s 1 pm.")
  expect cart(tab) == "1 move left · 3 boards in the cart"
  tab.click("Take back")
  tab.reload()
  expect cart(tab) == "2 moves left · 4 boards in the cart" and has_board(tab, "B2", "B3")
}

test "a scoop that was dropping is back in the cone, and drops just once" {
  set_time_limit(120s)
  tab = open_page()
  tab.click("Lock the tilt")
  for time in [100ms, 1s] {
    tab.click("Let it drop")
    wait(time)
    expect tab.is_visible("Look out below!")
    tab.reload()
    wait(3s)
    expect moment(tab) == "Piazza Vaniglia | noon | Sweeper, to your boards"
    expect ledger(tab) == ["0", "0", "0"]
  }

  // It comes to rest while another app is in front.
  tab.click("Let it drop")
  tab.hide()
  wait(5s)
  tab.close()
  expect ledger(visit_page()) == ["12", "11", "1"]
}

test "a finished game comes back finished, until Play again replaces it" {
  set_time_limit(120s)
  tab = open_page()
  begin(tab, ["Pistachio Steps"])
  for _ in 0..6 { pour_at(tab, 7) }
  tab.reload()
  expect tab.is_visible("After the 5 pm scoop, 5 of the 8 tables stand in cream.")
  expect ledger(tab) == ["102", "97", "5"] and notices(tab) == ""
  expect open_hours(tab) == "noon, 1 pm, 2 pm, 3 pm, 4 pm, 5 pm"
  tab.click("Play again")
  tab.reload()
  expect moment(tab) == "Pistachio Steps | noon | Cone, pick your spot"
  expect ledger(tab) == ["0", "0", "0"]
}

test "a game that lasted until sunset comes back with its ending" {
  set_time_limit(120s)
  tab = open_page()
  for _ in 0..8 { pour_at(tab, 1) }
  tab.reload()
  expect tab.is_visible("The sun has set, with 4 of the 8 tables still clean.")
  expect ledger(tab) == ["152", "132", "20"] and notices(tab) == "" and tab.is_visible("Play again")
}

test "reloading costs no star, even while the winning scoop drops" {
  set_time_limit(180s)
  tab = open_page()
  begin(tab, ["Sleepy", "The cone"])
  for tilt in [1, 1, 1, 9, 9, 9] { pour_at(tab, tilt) }
  lock_at(tab, 9)
  wait(3s)
  tab.click("Let it drop")
  wait(1s)
  tab.reload()
  expect tab.is_visible("The sweeper is ready") and stars(tab) == 0
  let_it_drop(tab)
  tab.reload()
  expect tab.is_visible("You win!") and stars(tab) == 1
}

test "a game that has gone back still earns no star, and Swap sides replaces it" {
  set_time_limit(180s)
  tab = open_page()
  begin(tab, ["Sleepy", "The cone"])
  pour_at(tab, 1)
  tab.click(hour_tab("noon"))
  tab.click("Play from here")
  tab.reload()
  for tilt in [1, 1, 1, 9, 9, 9, 9] { pour_at(tab, tilt) }
  tab.reload()
  expect tab.is_visible("You win! No star, since you went back.") and stars(tab) == 0
  tab.click("Swap sides")
  tab.reload()
  wait(3s)
  expect moment(tab) == "Piazza Vaniglia | noon | Sweeper, to your boards"
  expect choices(tab) == "Piazza Vaniglia, Sleepy, The sweeper"
}

// What the page's sweeper has done. The hints count the gaps that it has filled.
fn sweeping(tab: BrowserTab) -> List<Text> {
  [moment(tab), cart(tab), scoop(tab), fates(tab)] + outlook(tab) + tab.texts(css(".hint"))
}

test "the page's boards stand where they stood, and it sweeps on as it would have" {
  set_time_limit(180s)
  steady = visit_page(browser: "steady")
  reloaded = visit_page()
  for tab in [steady, reloaded] {
    begin(tab, ["Mango Market", "Sharp", "The cone"])
    for _ in 0..2 { pour_at(tab, 5) }
  }

  reloaded.reload()
  expect moment(reloaded) == "Mango Market | 2 pm | Cone, pick your spot"
  expect ledger(reloaded) == ["26", "25", "1"] and sweeping(reloaded) == sweeping(steady)
  for tab in [steady, reloaded] { tab.click("Lock the tilt") }
  wait(3s)
  expect reloaded.is_visible("The sweeper is ready") and sweeping(reloaded) == sweeping(steady)
  expect reloaded.stored(:local, "great-cone-game") == steady.stored(:local, "great-cone-game")
}

test "reloads during the page's sweep, and after it, give it no other moves" {
  set_time_limit(120s)
  (rival, moves_left) = [("Sleepy", "1 move left"), ("Sharp", "0 moves left")][each(0..2)]
  tab = open_page()
  begin(tab, [rival, "The cone"])
  lock_at(tab, 1)
  wait(3s)
  undisturbed = (sweeping(tab), tab.stored(:local, "great-cone-game"))
  expect cart(tab).starts_with(moves_left)

  begin(tab, [])
  lock_at(tab, 1)
  tab.reload()
  expect tab.is_visible("The sweeper is running…")
  expect becomes_true(1s, () => cart(tab).starts_with("1 move left"))
  tab.reload()
  wait(3s)
  expect (sweeping(tab), tab.stored(:local, "great-cone-game")) == undisturbed
  tab.reload()
  expect tab.is_visible("The sweeper is ready")
  wait(3s)
  expect (sweeping(tab), tab.stored(:local, "great-cone-game")) == undisturbed
}

test "once the page's cone has tilted, a reload doesn't let it choose again" {
  set_time_limit(120s)
  tab = visit_page()
  wait(3s)

  // At 1 pm, Sleepy tilts at random.
  tab.click("Let it drop")
  expect becomes_true(5s, () => tab.is_visible("The cone is tilting…"))
  unmoved = scoop(tab)
  expect becomes_true(1s, () => scoop(tab) != unmoved)
  tilted = scoop(tab)
  for _ in 0..4 {
    tab.reload()
    wait(600ms)
    expect moment(tab) == "Piazza Vaniglia | 1 pm | The cone is tilting…" and scoop(tab) == tilted
  }

  wait(3s)
  expect tab.is_visible("Sweeper, to your boards") and scoop(tab) == tilted
}

test "Start replaces the kept game, and Cancel doesn't" {
  set_time_limit(120s)
  tab = open_page()
  begin(tab, ["Mango Market", "Sharp", "The cone"])
  for _ in 0..2 { pour_at(tab, 5) }
  tab.reload()
  for button in ["New game", "Piazza Vaniglia", "Cancel"] { tab.click(button) }
  tab.reload()
  expect moment(tab) == "Mango Market | 2 pm | Cone, pick your spot"
  begin(tab, ["Piazza Vaniglia"])
  tab.reload()
  expect moment(tab) == "Piazza Vaniglia | noon | Cone, pick your spot"
  expect choices(tab) == "Piazza Vaniglia, Sharp, The cone" and ledger(tab) == ["0", "0", "0"]
  tab.click("Lock the tilt")
  expect cart(tab) == "2 moves left · 5 boards in the cart"
}

test "two tabs play their own games, and the one that changed last is kept" {
  set_time_limit(120s)
  first = open_page()
  second = visit_page()
  begin(second, ["Mango Market"])
  second.click("Lock the tilt")
  first.click(hour_tab("3 pm"))
  for button in ["Back to now", "Mute"] { first.click(button) }
  expect moment(first) == "Piazza Vaniglia | noon | Cone, pick your spot"
  second.reload()
  expect moment(second) == "Mango Market | noon | Sweeper, to your boards"

  // This new game is just like the one that the first tab had.
  begin(first, [])
  second.reload()
  expect moment(second) == "Piazza Vaniglia | noon | Cone, pick your spot"

  // The last choices are the second tab's, but the last move is the first's.
  begin(second, ["Pistachio Steps"])
  first.click("Lock the tilt")
  second.reload()
  expect moment(second) == "Piazza Vaniglia | noon | Sweeper, to your boards"
}

// A test can't go to another site. But any other address leaves this page alive for Back, as that
// would, and opens the game afresh.
fn open_by_address(tab: BrowserTab) { tab.visit("/?again") }

test "Back and Forward carry on the game that was played last" {
  set_time_limit(120s)
  tab = open_page()
  pour_at(tab, 5)
  expect ledger(tab) == ["12", "11", "1"]
  open_by_address(tab)
  for _ in 0..4 { pour_at(tab, 5) }
  tab.back()
  expect moment(tab) == "Piazza Vaniglia | 5 pm | Cone, pick your spot"
  expect tab.texts(css(".spoiled")) == ["3", "4"] and ledger(tab) == ["80", "68", "12"]
  expect tab.is_visible("Welcome back. It’s 5 pm.")
  press_at(tab, sky_over("B"))
  tab.forward()
  expect moment(tab) == "Piazza Vaniglia | 5 pm | Cone, pick your spot" and tab.value("Tilt") == "1"
  tab.reload()
  expect moment(tab) == "Piazza Vaniglia | 5 pm | Cone, pick your spot" and tab.value("Tilt") == "1"
}

test "a scoop that was left falling doesn't land after Back" {
  set_time_limit(120s)
  tab = open_page()
  for button in ["Lock the tilt", "Let it drop"] { tab.click(button) }
  wait(300ms)
  open_by_address(tab)
  let_it_drop(tab)
  for _ in 0..3 { pour_at(tab, 5) }
  tab.back()
  wait(10s)
  expect moment(tab) == "Piazza Vaniglia | 4 pm | Cone, pick your spot"
  expect ledger(tab) == ["60", "51", "9"]
  tab.reload()
  expect moment(tab) == "Piazza Vaniglia | 4 pm | Cone, pick your spot"
  expect ledger(tab) == ["60", "51", "9"]
}

type Doing =
  | nothing
  | dropping
  | rival_tilting
  | rival_sweeping
  | looking
  | choosing
  | reading
  | carrying
  | stepping

fn get_busy(tab: BrowserTab, doing: Doing) {
  if doing == :rival_sweeping { begin(tab, ["Sharp", "The cone"]) }
  lock_at(tab, 1)
  match doing {
    :nothing | :rival_sweeping => {}
    :dropping => tab.click("Let it drop")
    :rival_tilting => begin(tab, ["Sharp", "The sweeper"])
    :looking => tab.click(hour_tab("2 pm"))
    :choosing => tab.click("New game")
    :reading => tab.click("How to play")
    :carrying => {
      click_gaps(tab, "B4 C4")
      hold(tab, in_gap("B4", "C4"))
    }
    :stepping => tab.press("down")
  }

  wait(650ms)
}

fn all_that_is_kept(tab: BrowserTab) -> List<(Text, Text?)> {
  tab.stored_keys(:local).map(key => (key, tab.stored(:local, key)))
}

fn expect_alike(tab: BrowserTab, other: BrowserTab) {
  expect tab.screen() == other.screen() and all_that_is_kept(tab) == all_that_is_kept(other)
}

test "whatever was under way, a page that Back brings back is like one that's opened afresh" {
  set_time_limit(120s)
  (doing, has_played_since) = (Doing.all[each(0..9)], each(true, false))
  tab = open_page()
  get_busy(tab, doing)
  open_by_address(tab)
  if doing == :carrying { let_go(tab) }
  if has_played_since {
    begin(tab, ["Mango Market", "A friend"])
    pour_at(tab, 4)
    for button in ["Lock the tilt", "Mute"] { tab.click(button) }
  }

  fresh = visit_page(browser: "fresh", stored: all_that_is_kept(tab))
  tab.back()
  for time in [0s, 2s, 4s] {
    wait(time)
    expect_alike(tab, fresh)
  }

  for page in [tab, fresh] { click_gaps(page, "F6 F7") }
  expect_alike(tab, fresh)
}

test "Back doesn't lose a game that the browser wouldn't keep, until a later one is kept" {
  set_time_limit(120s)
  tab = open_page()
  tab.set_storage_full(true)
  pour_at(tab, 5)
  open_by_address(tab)
  expect ledger(tab) == ["0", "0", "0"]
  tab.back()
  expect ledger(tab) == ["12", "11", "1"] and tab.count(role(:alert)) == 0
  tab.forward()
  tab.set_storage_full(false)
  begin(tab, ["Mango Market"])
  tab.back()
  expect moment(tab) == "Mango Market | noon | Cone, pick your spot"
}

// This is as the page wrote it before it kept games.
const old_memory = `{"latest":{"plaza":"market","side":"cone","rival":"sharp"},"wins":[{"plaza":"market","side":"cone","rival":"sharp"}],"is_muted":true}`

const readable_game = `{"setup":{"plaza":"steps","side":"cone","rival":"friend"},"diary":{"played":[{"tilt":7,"is_locked":true,"boards":[]}],"present":{"tilt":2,"is_locked":true,"boards":[{"first":1,"second":2}]},"has_gone_back":false}}`

test "a game that this version kept can be read" {
  tab = visit_page(stored: [("great-cone", old_memory), ("great-cone-game", readable_game)])
  expect moment(tab) == "Pistachio Steps | 1 pm | Sweeper, to your boards"
  expect cart(tab) == "1 move left · 4 boards in the cart"
}

test "with no game that can be read, a new one has the last choices, and the stars and mute stay" {
  set_time_limit(120s)
  damaged: List<Text?> = [
    none,
    "\{}",
    readable_game[..90],
    readable_game.replace(`"tilt":7`, `"tilt":10`),
    readable_game.replace(`"second":2`, `"second":3`),
    // This board stands against a planter.
    readable_game.replace(`"first":1,"second":2`, `"first":0,"second":1`),
  ]
  game = damaged[each(0..6)]
  tab = visit_page(stored: [("great-cone", old_memory), ("great-cone-game", game)])
  expect moment(tab) == "Mango Market | noon | Cone, pick your spot"
  expect notices(tab) == "" and choices(tab) == "Mango Market, Sharp, The cone"
  expect tab.is_visible("Unmute") and stars(tab) == 1
  tab.type("Tilt", "2")
  tab.reload()
  expect tab.value("Tilt") == "2" and tab.stored(:local, "great-cone") == old_memory
}

test "a browser that won't keep anything still plays" {
  tab = visit_page(is_storage_full: true)
  wait(3s)
  let_it_drop(tab)
  expect moment(tab) == "Piazza Vaniglia | 1 pm | Sweeper, to your boards"
  expect tab.count(role(:alert)) == 0
  begin(tab, ["A friend"])
  pour_at(tab, 5)
  expect ledger(tab) == ["12", "11", "1"] and tab.stored_keys(:local).is_empty()
}

test "the help says that the game is kept" {
  tab = open_page()
  tab.click("How to play")
  expect tab.has_text(css(".help"), "This browser keeps your game")
}
