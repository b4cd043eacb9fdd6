import test_tabs { BrowserTab, css, wait }
import ./helpers {
  begin, cart, click_gaps, drag, forecast, has_board, hour_tab, in_gap, ledger, let_it_drop,
  lock_at, open_hours, open_page, outlook, pour_at, press_at, scoop, stars,
}
import ./rules/game { Game }
import ./rules/grid { spot_name }
import ./rules/helpers as rule_helpers { at }
import ./rules/plazas { Plaza }
import ./rules/rivals { sweeper_moves }

with test_tabs

test "an earlier hour has its round's moves, and playing from it forgets them" {
  set_time_limit(120s)
  tab = open_page()
  lock_at(tab, 1)
  click_gaps(tab, "B2 B3")
  let_it_drop(tab)
  lock_at(tab, 4)
  click_gaps(tab, "E4 E5, G4 G5")
  let_it_drop(tab)
  lock_at(tab, 9)
  drag(tab, in_gap("B2", "B3"), in_gap("J2", "J3"))
  let_it_drop(tab)
  expect ledger(tab) == ["42", "40", "2"]

  tab.click(hour_tab("4 pm"))
  expect not tab.is_visible("Play from here")
  tab.click(hour_tab("1 pm"))
  expect has_board(tab, "B2", "B3") and has_board(tab, "E4", "E5") and has_board(tab, "G4", "G5")
  expect ledger(tab) == ["12", "12", "0"]
  expect scoop(tab).starts_with("14 units of vanilla on E1")
  expect forecast(tab).ends_with("spoils no table. The drains take 1.")
  tab.click(hour_tab("2 pm"))
  expect has_board(tab, "J2", "J3") and not has_board(tab, "B2", "B3")

  // The second click lands on Lock the tilt.
  tab.double_click("Play from here")
  expect tab.has_text(css(".day h2"), "It’s 2 pm") and tab.value("Tilt") == "9"
  expect has_board(tab, "B2", "B3") and not has_board(tab, "J2", "J3")
  expect ledger(tab) == ["26", "25", "1"]
  tab.click("Lock the tilt")
  expect cart(tab) == "2 moves left · 2 boards in the cart"
}

test "a lost game can be played again from an earlier hour, and won" {
  set_time_limit(120s)
  tab = open_page()
  begin(tab, ["Mango Market"])
  for _ in 0..8 { pour_at(tab, 5) }
  expect tab.is_visible("The cone takes the square")
  tab.click(hour_tab("6 pm"))
  tab.click("Play from here")
  expect tab.texts(css(".spoiled")) == ["2", "6"] and ledger(tab) == ["102", "85", "17"]
  expect outlook(tab)[1] == "The sharpest tilt is G, which wins at 6 pm."
  for _ in 0..2 { pour_at(tab, 4) }
  expect tab.is_visible("The sun has set, with 6 of the 8 tables still clean.")
  expect ledger(tab) == ["152", "122", "30"]
  tab.click(hour_tab("6 pm"))
  expect scoop(tab).starts_with("24 units of peach on E1")
}

// Plays out a game in the piazza as the sweeper, who looks back at noon in every round. The test
// keeps a game of its own, in which it works out its moves as the page's sweeper would.
fn sweep_to_the_end(tab: BrowserTab) {
  var mirror = Game(Plaza.piazza.square())
  while mirror.winner() is none {
    landing = tab.texts(css(".forecast b"))[0].cut_last(' ').1 else panic("no scoop is named")
    mirror.aim(at(landing))
    mirror.lock_tilt()
    for move in sweeper_moves(mirror) {
      mirror.move_board(move)
      for end in [move.from, move.to] {
        if end is some(gap) {
          press_at(tab, in_gap(spot_name(gap.first), spot_name(gap.second)))
        }
      }
    }

    tab.click(hour_tab("noon"))
    tab.press("escape")
    let_it_drop(tab)
    mirror.drop_scoop()
  }
}

test "going back costs the star, but looking doesn't, and a star that's won stays" {
  set_time_limit(240s)
  tab = open_page()
  tab.set_frame_rate(1)
  begin(tab, ["Sleepy", "The sweeper"])
  wait(3s)
  at_noon = (scoop(tab), outlook(tab), open_hours(tab))
  click_gaps(tab, "B2 B3, J2 J3")
  let_it_drop(tab)
  tab.click(hour_tab("noon"))
  expect tab.has_text(css(".turn"), "A game that has gone back earns no star.")
  tab.click("Play from here")
  expect tab.is_visible("Sweeper, to your boards")
  wait(3s)
  expect (scoop(tab), outlook(tab), open_hours(tab)) == at_noon and ledger(tab) == ["0", "0", "0"]
  expect cart(tab) == "2 moves left · 5 boards in the cart"
  sweep_to_the_end(tab)
  expect tab.is_visible("You win! No star, since you went back.") and stars(tab) == 0

  tab.click("Play again")
  wait(3s)
  sweep_to_the_end(tab)
  expect tab.is_visible("You win!") and stars(tab) == 1
  tab.click(hour_tab("7 pm"))
  tab.click("Play from here")
  expect stars(tab) == 1
}

test "a cone who goes back against the page tilts afresh, and the page then sweeps again" {
  tab = open_page()
  begin(tab, ["Sharp", "The cone"])
  pour_at(tab, 1)
  tab.click(hour_tab("noon"))
  tab.click("Play from here")
  wait(3s)
  expect tab.value("Tilt") == "1" and forecast(tab) == "This scoop spoils table 1."
  tab.click("Lock the tilt")
  wait(3s)
  expect tab.is_visible("The sweeper is ready") and forecast(tab).contains("spoils no table")
}
