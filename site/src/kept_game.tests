import test_tabs { role, wait }
import ./helpers {
  begin, cart, choices, hour_tab, ledger, let_it_drop, moment, notices, open_page, pour_at, stars,
  visit_page,
}

with test_tabs

// This is as the page wrote it before it kept games.
const old_memory = `{"latest":{"plaza":"market","side":"cone","rival":"sharp"},"wins":[{"plaza":"market","side":"cone","rival":"sharp"}],"is_muted":true}`

const readable_game = `{"setup":{"plaza":"steps","side":"cone","rival":"friend"},"diary":{"played":[{"tilt":7,"is_locked":true,"boards":[]}],"present":{"tilt":2,"is_locked":true,"boards":[{"first":1,"second":2}]},"has_gone_back":false}}`

test "a game that this version kept can be read" {
  tab = visit_page(stored: [("great-cone", old_memory), ("great-cone-game", readable_game)])
  expect moment(tab) == "Pistachio Steps | 1 pm | Sweeper, to your boards"
  expect cart(tab) == "1 move left · 4 boards in the cart"
}

test "with no game that can be read, a new one has the last choices, and the stars and mute stay" {
  set_time_limit(120s)
  damaged: List<Text?> = [
    none,
    "\{}",
    readable_game[..90],
    readable_game.replace(`"tilt":7`, `"tilt":10`),
    readable_game.replace(`"second":2`, `"second":3`),
    // This board stands against a planter.
    readable_game.replace(`"first":1,"second":2`, `"first":0,"second":1`),
  ]
  game = damaged[each(0..6)]
  tab = visit_page(stored: [("great-cone", old_memory), ("great-cone-game", game)])
  expect moment(tab) == "Mango Market | noon | Cone, pick your spot"
  expect notices(tab) == "" and choices(tab) == "Mango Market, Sharp, The cone"
  expect tab.is_visible("Unmute") and stars(tab) == 1
  tab.type("Tilt", "2")
  tab.reload()
  expect tab.value("Tilt") == "2" and tab.stored(:local, "great-cone") == old_memory
}

test "a browser that won't keep anything still plays" {
  tab = visit_page(is_storage_full: true)
  wait(3s)
  let_it_drop(tab)
  expect moment(tab) == "Piazza Vaniglia | 1 pm | Sweeper, to your boards"
  expect tab.count(role(:alert)) == 0
  begin(tab, ["A friend"])
  pour_at(tab, 5)
  expect ledger(tab) == ["12", "11", "1"] and tab.stored_keys(:local).is_empty()
}

test "two tabs play their own games, and the one that changed last is kept" {
  set_time_limit(120s)
  first = open_page()
  second = visit_page()
  begin(second, ["Mango Market"])
  second.click("Lock the tilt")
  first.click(hour_tab("3 pm"))
  for button in ["Back to now", "Mute"] { first.click(button) }
  expect moment(first) == "Piazza Vaniglia | noon | Cone, pick your spot"
  second.reload()
  expect moment(second) == "Mango Market | noon | Sweeper, to your boards"

  // This new game is just like the one that the first tab had.
  begin(first, [])
  second.reload()
  expect moment(second) == "Piazza Vaniglia | noon | Cone, pick your spot"

  // The last choices are the second tab's, but the last move is the first's.
  begin(second, ["Pistachio Steps"])
  first.click("Lock the tilt")
  second.reload()
  expect moment(second) == "Piazza Vaniglia | noon | Sweeper, to your boards"
}
