// Steps that the page tests share. Points are in the picture's own units, 960 across.
import test_tabs { BoundingBox, BrowserTab, css, open_blank_tab, wait }
import ./picture/layout { middle_of }
import ./rules/grid { all_gaps }
import ./rules/helpers { gap }
import ./rules/plazas { Plaza }

pub data Screen { width: Int, height: Int }

pub fn Screen.shows(self, box: BoundingBox) -> Bool {
  box.x >= 0.0
    and box.y >= 0.0
    and box.x + box.width <= F64(@width)
    and box.y + box.height <= F64(@height)
}

// Sets up the device and its storage, and opens the page as a visitor would find it.
pub fn visit_page(
  browser: Str = "tab",
  touch_screen: Screen? = none,
  stored: [(Text, Text?)] = [],
  is_storage_full: Bool = false,
) -> BrowserTab {
  tab = open_blank_tab(browser: browser)
  if touch_screen is some(screen) {
    tab.add_touch_screen()
    tab.resize(screen.width, screen.height)
  }

  for (key, text) in stored { tab.store(:local, key, text) }
  if is_storage_full { tab.set_storage_full(true) }
  tab.visit("/")
  tab.set_frame_rate(2)
  tab
}

// Opens a game for two people, so that a test can play both sides.
pub fn open_page(touch_screen: Screen? = none) -> BrowserTab {
  tab = visit_page(touch_screen: touch_screen)
  begin(tab, ["A friend"])
  tab
}

pub fn begin(tab: BrowserTab, choices: [Str]) {
  tab.click("New game")
  for choice in choices { tab.click(choice) }
  tab.click("Start")
}

fn scale(tab: BrowserTab) -> F64 { tab.bounding_box(css("canvas")).width / 960.0 }

pub fn point(tab: BrowserTab, x: F64, y: F64) {
  tab.point_at(css("canvas"), x * scale(tab), y * scale(tab))
}

pub fn click_at(tab: BrowserTab, x: F64, y: F64) {
  point(tab, x, y)
  tab.pointer_down()
  tab.pointer_up()
}

// Clicks between two stones, such as "B4" and "C4".
pub fn click_gap(tab: BrowserTab, plaza: Plaza, a: Str, b: Str) {
  middle = middle_of(plaza.square(), gap(a, b))
  click_at(tab, middle.x, middle.y)
}

// Whether a board stands between two stones that lie one above the other.
pub fn has_board(tab: BrowserTab, a: Str, b: Str) -> Bool {
  middle = middle_of(Plaza.piazza.square(), gap(a, b))
  color(tab, middle.x, middle.y - 4.0) is "0e8f7e" | "dc2626"
}

// Every board that's painted on the square, in reading order, as in "B2–B3, B4–C4".
pub fn boards(tab: BrowserTab, plaza: Plaza) -> Text {
  wait(1s)
  square = plaza.square()
  painted = all_gaps().filter(way => {
    middle = middle_of(square, way)
    color_now(tab, middle.x, middle.y - 4.0) is "0e8f7e" | "dc2626"
  })

  painted.map(way => way.name()).join(", ")
}

// The color there once the picture has caught up, as in "ff9dbb".
pub fn color(tab: BrowserTab, x: F64, y: F64) -> Text {
  wait(1s)
  color_now(tab, x, y)
}

pub fn color_now(tab: BrowserTab, x: F64, y: F64) -> Text {
  found = tab.color_at(css("canvas"), x * scale(tab), y * scale(tab))
  "{found.r.hex(2)}{found.g.hex(2)}{found.b.hex(2)}"
}

pub fn lock_at(tab: BrowserTab, tilt: Int) {
  tab.type("Tilt", "{tilt}")
  tab.click("Lock the tilt")
}

pub fn let_it_drop(tab: BrowserTab) {
  tab.click("Let it drop")
  wait(5s)
}

pub fn pour_at(tab: BrowserTab, tilt: Int) {
  lock_at(tab, tilt)
  if tab.is_disabled("Let it drop") { wait(3s) }
  let_it_drop(tab)
}

// With all five boards standing, the page is reloaded in the sweeper's turn at 3 pm.
pub fn come_back_to_an_empty_cart() -> BrowserTab {
  tab = open_page()
  for stones in ["B2 B3 J2 J3", "E4 E5 G4 G5", "E7 E8"] {
    lock_at(tab, 5)
    for pair in stones.words().list().chunks(2) { click_gap(tab, :piazza, pair[0], pair[1]) }
    let_it_drop(tab)
  }

  lock_at(tab, 5)
  tab.reload()
  tab
}

pub fn stars(tab: BrowserTab) -> Int {
  tab.click("New game")
  count = tab.count(css(".won"))
  tab.click("Cancel")
  count
}

pub fn hour_tab(hour: Str) -> Text { css(".day button", showing: hour) }

// The hours that can be chosen.
pub fn open_hours(tab: BrowserTab) -> Text {
  tab.texts(css(".day button:enabled small")).join(", ")
}

pub fn outlook(tab: BrowserTab) -> List<Text> { tab.texts(css(".prospect, .sharpest span")) }

// The hour under each table, as in "7 pm, -, noon".
pub fn fates(tab: BrowserTab) -> Text {
  tab.texts(css(".tables li"))
    .map(text => if text.size == 1 { "-" } else { text[1..].trim() })
    .join(", ")
}

// The scoop, and then what it will do.
pub fn scoop(tab: BrowserTab) -> Text { tab.texts(css(".forecast > *")).join(". ") }

pub fn notices(tab: BrowserTab) -> Text { tab.texts(css(".toast")).join(" ") }
pub fn ledger(tab: BrowserTab) -> List<Text> { tab.texts(css(".ledger dd")) }
pub fn cart(tab: BrowserTab) -> Text { tab.texts(css(".cart span")).join("") }
pub fn forecast(tab: BrowserTab) -> Text { tab.texts(css(".forecast span")).join("") }
