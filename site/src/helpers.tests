// Steps that the page tests share.
import test_tabs { BoundingBox, BrowserTab, css, open_blank_tab, wait }
import ./picture/layout { Point, center_of, middle_of, picture_width }
import ./rules/grid { all_gaps, spot_name }
import ./rules/helpers { at, gap }
import ./rules/plazas { Plaza }

pub data Screen { width: Int, height: Int }

pub fn Screen.shows(self, box: BoundingBox) -> Bool {
  box.x >= 0.0
    and box.y >= 0.0
    and box.x + box.width <= F64(@width)
    and box.y + box.height <= F64(@height)
}

// Sets up the device and its storage, and opens the page as a visitor would find it.
pub fn visit_page(
  browser: Str = "tab",
  touch_screen: Screen? = none,
  stored: [(Text, Text?)] = [],
  is_storage_full: Bool = false,
) -> BrowserTab {
  tab = open_blank_tab(browser: browser)
  if touch_screen is some(screen) {
    tab.add_touch_screen()
    tab.resize(screen.width, screen.height)
  }

  for (key, text) in stored { tab.store(:local, key, text) }
  if is_storage_full { tab.set_storage_full(true) }
  tab.visit("/")
  tab.set_frame_rate(2)
  tab
}

// Opens a game for two people, so that a test can play both sides.
pub fn open_page(touch_screen: Screen? = none) -> BrowserTab {
  tab = visit_page(touch_screen: touch_screen)
  begin(tab, ["A friend"])
  tab
}

pub fn begin(tab: BrowserTab, choices: [Str]) {
  tab.click("New game")
  for choice in choices { tab.click(choice) }
  tab.click("Start")
}

// A place is measured in the picture's own units, or else in the window's pixels. A step there
// fails if anything covers the picture, or the element that it's meant to be `over`.
type Frame = picture | window(over: Text)
pub type Place { point: Point, frame: Frame }

pub fn in_picture(x: F64, y: F64) -> Place { Place { point: Point { x, y }, frame: :picture } }

pub fn in_window(point: Point, over: Str = css("html")) -> Place {
  Place { point, frame: :window(over) }
}

pub fn Place.shifted(self, across: F64, down: F64) -> Place {
  Place { ..self, point: Point { x: @point.x + across, y: @point.y + down } }
}

pub fn sky_over(column: Str) -> Place {
  in_picture(center_of(Plaza.piazza.square(), at("{column}1")).x, 150)
}

// The middle of the gap between two stones, such as "B4" and "C4".
pub fn in_gap(a: Str, b: Str, plaza: Plaza = :piazza) -> Place {
  Place { point: middle_of(plaza.square(), gap(a, b)), frame: :picture }
}

// The window's pixel that's this far across an element and down it, wherever that is now.
pub fn spot_in(tab: BrowserTab, target: Str, across: F64 = 0.5, down: F64 = 0.5) -> Point {
  box = tab.bounding_box(target)
  Point { x: box.x + box.width * across, y: box.y + box.height * down }
}

// The element that a place is in, and its pixels from that element's corner.
fn locate(tab: BrowserTab, place: Place) -> (Text, F64, F64) {
  match place.frame {
    :picture => {
      scale = tab.bounding_box(css("canvas")).width / picture_width
      (css("canvas"), place.point.x * scale, place.point.y * scale)
    }
    :window(over) => {
      box = tab.bounding_box(over)
      (over, place.point.x - box.x, place.point.y - box.y)
    }
  }
}

pub type Pointer = mouse | finger | second_finger

fn Pointer.finger_number(self) -> Int {
  if self == :second_finger { 2 } else { 1 }
}

// A finger has to be down already.
pub fn move_to(tab: BrowserTab, place: Place, pointer: Pointer = :mouse) {
  (target, x, y) = locate(tab, place)
  if pointer == :mouse { return tab.point_at(target, x, y) }
  tab.finger_move(target, x, y, finger: pointer.finger_number())
}

pub fn hold(tab: BrowserTab, place: Place, pointer: Pointer = :mouse) {
  (target, x, y) = locate(tab, place)
  if pointer != :mouse {
    return tab.finger_down(target, x, y, finger: pointer.finger_number())
  }

  tab.point_at(target, x, y)
  tab.pointer_down()
}

pub fn let_go(tab: BrowserTab, pointer: Pointer = :mouse) {
  if pointer == :mouse { tab.pointer_up() } else { tab.finger_up(finger: pointer.finger_number()) }
}

pub fn press_at(tab: BrowserTab, place: Place, pointer: Pointer = :mouse) {
  hold(tab, place, pointer)
  let_go(tab, pointer)
}

pub fn drag(tab: BrowserTab, from: Place, to: Place, pointer: Pointer = :mouse) {
  hold(tab, from, pointer)
  move_to(tab, to, pointer)
  let_go(tab, pointer)
}

// Presses each place as soon after the last as the second half of a double press comes.
pub fn press_quickly(tab: BrowserTab, places: [Place], pointer: Pointer = :mouse) {
  for place in places {
    press_at(tab, place, pointer)
    wait(120ms)
  }
}

// Clicks between each pair of stones in turn, as in "B2 B3, J2 J3".
pub fn click_gaps(tab: BrowserTab, pairs: Str, plaza: Plaza = :piazza) {
  for pair in pairs.split(',') {
    stones = pair.words().list()
    press_at(tab, in_gap(stones[0], stones[1], plaza))
  }
}

// The color there once the picture has caught up, as in "ff9dbb".
pub fn color(tab: BrowserTab, place: Place) -> Text {
  wait(1s)
  color_now(tab, place)
}

pub fn color_now(tab: BrowserTab, place: Place) -> Text {
  (target, x, y) = locate(tab, place)
  found = tab.color_at(target, x, y)
  "{found.r.hex(2)}{found.g.hex(2)}{found.b.hex(2)}"
}

// Where a board's middle stripe is painted, a little above its gap.
pub fn on_board(a: Str, b: Str, plaza: Plaza = :piazza) -> Place {
  in_gap(a, b, plaza).shifted(0, -4)
}

// A board is green, or red if it's about to be topped.
fn is_board(paint: Str) -> Bool { paint is "0e8f7e" | "dc2626" }

pub fn has_board(tab: BrowserTab, a: Str, b: Str) -> Bool { is_board(color(tab, on_board(a, b))) }

// Every board that's painted on the square, in reading order, as in "B2–B3, B4–C4".
pub fn boards(tab: BrowserTab, plaza: Plaza) -> Text {
  wait(1s)
  painted = all_gaps().filter(way => {
    is_board(color_now(tab, on_board(spot_name(way.first), spot_name(way.second), plaza)))
  })

  painted.map(way => way.name()).join(", ")
}

pub fn lock_at(tab: BrowserTab, tilt: Int) {
  tab.type("Tilt", "{tilt}")
  tab.click("Lock the tilt")
}

pub fn let_it_drop(tab: BrowserTab) {
  tab.click("Let it drop")
  wait(5s)
}

pub fn pour_at(tab: BrowserTab, tilt: Int) {
  lock_at(tab, tilt)
  if tab.is_disabled("Let it drop") { wait(3s) }
  let_it_drop(tab)
}

// With all five boards standing, the page is reloaded in the sweeper's turn at 3 pm.
pub fn come_back_to_an_empty_cart() -> BrowserTab {
  tab = open_page()
  for gaps in ["B2 B3, J2 J3", "E4 E5, G4 G5", "E7 E8"] {
    lock_at(tab, 5)
    click_gaps(tab, gaps)
    let_it_drop(tab)
  }

  lock_at(tab, 5)
  tab.reload()
  tab
}

pub fn stars(tab: BrowserTab) -> Int {
  tab.click("New game")
  count = tab.count(css(".won"))
  tab.click("Cancel")
  count
}

// The square, rival and side that New game offers.
pub fn choices(tab: BrowserTab) -> Text {
  tab.click("New game")
  pressed = tab.texts(css(".choices [aria-pressed=true] b")).join(", ")
  tab.click("Cancel")
  pressed
}

// The square, the hour and whose turn it is.
pub fn moment(tab: BrowserTab) -> Text {
  picture = tab.attribute(css("canvas"), "aria-label") else panic("the picture has no label")
  hour = tab.texts(css(".day .now")).join("")
  "{picture.cut(',').0} | {hour} | {tab.texts(css(".turn h2")).join("")}"
}

pub fn hour_tab(hour: Str) -> Text { css(".day button", showing: hour) }

// The hours that can be chosen.
pub fn open_hours(tab: BrowserTab) -> Text {
  tab.texts(css(".day button:enabled small")).join(", ")
}

pub fn outlook(tab: BrowserTab) -> List<Text> { tab.texts(css(".prospect, .sharpest span")) }

// The hour under each table, as in "7 pm, -, noon".
pub fn fates(tab: BrowserTab) -> Text {
  tab.texts(css(".tables li"))
    .map(text => if text.size == 1 { "-" } else { text[1..].trim() })
    .join(", ")
}

// The scoop, and then what it will do.
pub fn scoop(tab: BrowserTab) -> Text { tab.texts(css(".forecast > *")).join(". ") }

pub fn notices(tab: BrowserTab) -> Text { tab.texts(css(".toast")).join(" ") }
pub fn ledger(tab: BrowserTab) -> List<Text> { tab.texts(css(".ledger dd")) }
pub fn cart(tab: BrowserTab) -> Text { tab.texts(css(".cart span")).join("") }
pub fn forecast(tab: BrowserTab) -> Text { tab.texts(css(".forecast span")).join("") }
