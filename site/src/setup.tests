import test_tabs { css, wait }
import ./helpers {
  begin, choices, hour_tab, let_it_drop, lock_at, moment, open_page, pour_at, stars,
}

with test_tabs

test "a choice is kept after a reload, but only if it was started" {
  tab = open_page()
  begin(tab, ["Mango Market"])
  tab.click("New game")
  tab.click("Pistachio Steps")
  tab.click("Cancel")
  tab.reload()
  expect tab.attribute(css(".tables li", text: "1"), "aria-label") == "Table 1 at A4, clean"
}

test "the sound stays off after a reload" {
  tab = open_page()
  tab.click("Mute")
  tab.reload()
  tab.click("Unmute")
  expect tab.is_visible("Mute")
}

test "beating the page earns a star, for that rival and side alone" {
  set_time_limit(120s)
  tab = open_page()
  begin(tab, ["Sleepy", "The cone"])
  for tilt in [1, 1, 1, 9, 9, 9, 9] { pour_at(tab, tilt) }
  expect tab.is_visible("You win!")
  tab.click("Swap sides")
  expect tab.is_visible("The cone is tilting…")
  tab.click("New game")
  expect tab.count(css(".won")) == 0
  tab.click("The cone")
  expect tab.count(css(".won")) == 1
  tab.click("Sharp")
  expect tab.count(css(".won")) == 0
}

test "reloading costs no star, even while the winning scoop drops" {
  set_time_limit(180s)
  tab = open_page()
  begin(tab, ["Sleepy", "The cone"])
  for tilt in [1, 1, 1, 9, 9, 9] { pour_at(tab, tilt) }
  lock_at(tab, 9)
  wait(3s)
  tab.click("Let it drop")
  wait(1s)
  tab.reload()
  expect tab.is_visible("The sweeper is ready") and stars(tab) == 0
  let_it_drop(tab)
  tab.reload()
  expect tab.is_visible("You win!") and stars(tab) == 1
}

test "a game that has gone back still earns no star, and Swap sides replaces it" {
  set_time_limit(180s)
  tab = open_page()
  begin(tab, ["Sleepy", "The cone"])
  pour_at(tab, 1)
  tab.click(hour_tab("noon"))
  tab.click("Play from here")
  tab.reload()
  for tilt in [1, 1, 1, 9, 9, 9, 9] { pour_at(tab, tilt) }
  tab.reload()
  expect tab.is_visible("You win! No star, since you went back.") and stars(tab) == 0
  tab.click("Swap sides")
  tab.reload()
  wait(3s)
  expect moment(tab) == "Piazza Vaniglia | noon | Sweeper, to your boards"
  expect choices(tab) == "Piazza Vaniglia, Sleepy, The sweeper"
}
