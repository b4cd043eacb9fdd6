import test_tabs { css }
import ./helpers { hour_tab, open_page }

with test_tabs

test "the help says that the game is kept" {
  tab = open_page()
  tab.click("How to play")
  expect tab.has_text(css(".help"), "This browser keeps your game")
}

test "the help explains the hours, and closing it by Escape stays in the hour" {
  tab = open_page()
  tab.click(hour_tab("2 pm"))
  tab.click("How to play")
  for topic in ["The outlook", "Other hours", "Play from here"] { expect tab.is_visible(topic) }
  tab.press("escape")
  expect not tab.is_visible("Other hours") and tab.is_visible("Only foreseen: 2 pm")
}
