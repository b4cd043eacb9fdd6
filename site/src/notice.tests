import test_tabs { css, wait }
import ./helpers { Screen, ledger, open_phone, pour_at }

with test_tabs

test "the welcome leaves Let it drop free to be tapped" {
  set_time_limit(120s)
  (width, height) = [(390, 800), (360, 740), (412, 780)][each(0..3)]
  screen = Screen { width, height }
  tab = open_phone(screen)
  for _ in 0..2 { pour_at(tab, 5) }
  tab.tap("Lock the tilt")
  tab.reload()
  wait(1s)
  welcome = tab.bounding_box(css(".toast", showing: "Welcome back. It’s 2 pm."))
  expect screen.shows(welcome) and not welcome.overlaps(tab.bounding_box("Let it drop"))
  tab.tap("Let it drop")
  wait(5s)
  expect tab.has_text(css(".day h2"), "It’s 3 pm") and ledger(tab) == ["42", "36", "6"]
}
