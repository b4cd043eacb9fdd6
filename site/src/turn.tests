import test_tabs { BoundingBox, BrowserTab, css, wait }
import ./helpers { begin, hour_tab, open_page }

with test_tabs

// Clicks the middle of a box, whatever is there now.
fn click_in(tab: BrowserTab, box: BoundingBox) {
  page = tab.bounding_box(css("main"))
  tab.point_at(css("main"), box.x + box.width / 2.0 - page.x, box.y + box.height / 2.0 - page.y)
  tab.pointer_down()
  tab.pointer_up()
}

test "one click too many leaves a lost game alone, and one on Swap sides replaces it" {
  set_time_limit(120s)
  tab = open_page()
  tab.resize(each(1280, 390), 800)
  begin(tab, ["Pistachio Steps", "Sharp", "The sweeper"])
  wait(3s)
  button = tab.bounding_box("Let it drop")
  while tab.is_visible("Let it drop") {
    click_in(tab, button)
    wait(6s)
  }

  click_in(tab, button)
  expect tab.is_visible("Not this time") and tab.is_enabled(hour_tab("noon"))
  tab.click("Swap sides")
  expect tab.is_visible("Cone, pick your spot") and tab.has_text(css(".day h2"), "It’s noon")
}
