import test_tabs { css, wait }
import ./helpers { begin, cart, forecast, ledger, open_page }

with test_tabs

test "a round can be played by keyboard alone" {
  tab = open_page()
  for _ in 0..5 { tab.press("left") }
  tab.press("down")
  expect tab.texts(css(".forecast b")) == ["12 units of strawberry on B1"]
  for key in "e left left left left a".words() { tab.press(key) }
  expect tab.texts(css(".stage .sr-only")) == ["C4, table 1, 0 units of cream. Boards: B4–C4."]
  expect forecast(tab) == "This scoop spoils no table."
  tab.press("a")
  expect forecast(tab) == "This scoop spoils table 1."
  tab.press("w")
  expect tab.has_text(css(".toast"), "no room")
  for key in "s z".words() { tab.press(key) }
  expect cart(tab) == "2 moves left · 5 boards in the cart"

  // Once the scoop is on its way, no key can change it or send another.
  for key in "e a e".words() { tab.press(key) }
  wait(5s)
  expect ledger(tab) == ["12", "12", "0"] and tab.texts(css(".spoiled")) == ["1"]
}

test "keys do nothing to the game while the help is open" {
  tab = open_page()
  tab.click("How to play")
  expect tab.is_visible("How cream moves")
  tab.press("e")
  tab.click("Back to the square")
  expect tab.is_visible("Cone, pick your spot")
}

test "holding E down ends just one turn" {
  tab = open_page()
  tab.key_down("e")
  for _ in 0..20 {
    wait(100ms)
    tab.key_repeat("e")
  }

  tab.key_up("e")
  wait(5s)
  expect tab.is_visible("Sweeper, to your boards") and ledger(tab) == ["0", "0", "0"]
}

test "the stone that the arrows picked outlasts a new game, but not a reload" {
  tab = open_page()
  for key in "e down left".words() { tab.press(key) }
  spoken = css(".stage .sr-only")
  begin(tab, [])
  tab.press("e")
  expect tab.has_text(spoken, "E4, paving")
  tab.reload()
  expect tab.is_visible("Sweeper, to your boards") and tab.texts(spoken).join("") == ""
}
