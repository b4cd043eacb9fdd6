import test_tabs { css, wait }
import ./helpers {
  begin, click_gaps, fates, hold, let_it_drop, lock_at, move_to, open_page, outlook, pour_at,
  sky_over,
}

with test_tabs

test "in the cone's turn, the outlook keeps up with a drag" {
  tab = open_page()
  expect tab.texts(css(".outlook h2")) == ["Outlook supposing no board moves"]
  expect outlook(tab)
    == ["Pouring at F wins at 7 pm.", "The sharpest tilt is F, which wins at 7 pm."]
  expect fates(tab) == "7 pm, -, 3 pm, 3 pm, -, -, 5 pm, 6 pm"
  expect tab.attribute(css(".tables li:first-child"), "aria-label")
    == "Table 1 at C4, clean, would be spoiled at 7 pm"

  hold(tab, sky_over("F"))
  move_to(tab, sky_over("B"))
  expect outlook(tab) == [
    "Pouring at B leaves 4 tables clean at sunset.",
    "The sharpest tilt is F, which wins at 7 pm.",
  ]
  expect fates(tab).starts_with("noon, -,")
}

test "the sharpest tilt's button aims there, and doesn't lock it" {
  tab = open_page()
  begin(tab, ["Pistachio Steps"])
  expect outlook(tab) == [
    "Pouring at F leaves 4 tables clean at sunset.",
    "The sharpest tilt is H, which wins at 5 pm.",
  ]
  tab.click("Aim at H")
  expect tab.value("Tilt") == "7" and tab.is_visible("Lock the tilt")
  expect outlook(tab)[0] == "Pouring at H wins at 5 pm."
  expect fates(tab) == "-, noon, 4 pm, -, 2 pm, -, 4 pm, 5 pm"
}

test "once the tilt is locked, the outlook follows the sharpest through each move" {
  tab = open_page()
  lock_at(tab, 1)
  at_first: List<Text> = ["Pouring at J wins at 5 pm.", "J is the sharpest tilt after this scoop."]
  expect outlook(tab) == at_first and fates(tab).starts_with("noon,")
  expect tab.count(css(".outlook button")) == 0
  click_gaps(tab, "B2 B3")
  expect outlook(tab)[0] == "Pouring at E wins at 7 pm." and fates(tab).starts_with("6 pm,")
  tab.click("Take back")
  expect outlook(tab) == at_first and fates(tab).starts_with("noon,")
}

test "no tilt is named when the locked scoop ends the game, and then the outlook goes" {
  set_time_limit(120s)
  (plaza, tilt, last_round, ending) = [
    ("Mango Market", 5, 7, "The cone wins at 7 pm."),
    ("Pistachio Steps", 7, 5, "The cone wins at 5 pm."),
    ("Piazza Vaniglia", 1, 7, "The cone leaves 4 tables clean at sunset."),
  ][each(0..3)]
  tab = open_page()
  begin(tab, [plaza])
  for _ in 0..last_round { pour_at(tab, tilt) }
  expect outlook(tab)[0].starts_with("Pouring at")
  tab.click("Lock the tilt")
  expect outlook(tab) == [ending, "This scoop ends the game."]
  let_it_drop(tab)
  expect outlook(tab).is_empty() and fates(tab) == "-, -, -, -, -, -, -, -"
}

test "nobody can aim the page's cone" {
  tab = open_page()
  expect tab.is_visible("Aim at F")
  begin(tab, ["Sharp", "The sweeper"])
  expect outlook(tab)[1] == "The sharpest tilt is F, which wins at 7 pm."
  expect not tab.is_visible("Aim at F")
  wait(3s)
  expect outlook(tab)[1].ends_with("is the sharpest tilt after this scoop.")
}
