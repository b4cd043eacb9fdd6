import test_tabs { BrowserTab, wait }
import ./helpers {
  begin, color_now, hour_tab, in_gap, in_picture, let_it_drop, open_page, pour_at, press_at,
}
import ./picture/layout { Point }
import ./picture/pen { Nobody, Onlooker }
import ./rules/boards { Move }
import ./rules/game { Game }
import ./rules/grid { Spot, spot_name }
import ./rules/helpers as rule_helpers { at, gap }
import ./rules/plazas { Plaza }
import ./rules/square { Square }

with test_tabs, Onlooker = Nobody {}

const every_spot: List<Spot> = List.filled_by(88, spot => spot)

// Where a stone lies in the picture, worked out with none of the real code.
fn middle(square: Square, spot: Spot) -> Point {
  steps_down = square[5].height - square[spot].height
  Point { x: F64(80 + 80 * (spot % 11)), y: F64(361 + 54 * (spot / 11) + 8 * steps_down) }
}

// What's written on each stone in the latest frame, as in "C4 1 ! +2".
fn writing(square: Square) -> List<Text> {
  latest = Onlooker.see.calls.last() else panic("nothing is drawn")
  var stones = every_spot.map(spot_name)
  for word in latest.args.frame {
    (text, place) = (word.text, word.place)
    if place.y < 334.0 or not (40.0 < place.x < 920.0) { continue }

    // A warning floats above its table.
    foot = if text == "!" { Point { ..place, y: place.y + 31.0 } } else { place }
    nearest =
      every_spot.min_by(spot => middle(square, spot).distance(foot)) else panic("there are stones")
    stones[nearest] += " {text}"
  }

  stones.filter(stone => stone.has(' '))
}

fn depths(square: Square) -> Text {
  writing(square).filter(stone => not square[at(stone)].is_table()).join(", ")
}

// What the help promises: a table's number, a warning if it's about to be spoiled, and each depth.
fn expected_writing(game: Game) -> List<Text> {
  after = if game.winner() is none { game.preview().after } else { game.square }
  var stones = List<Text>(), tables = 0
  for spot, stone in game.square {
    (now, next) = (stone.cream, after[spot].cream)
    var words = spot_name(spot)
    if stone.kind == :cafe_table {
      tables += 1
      words += if now == 0 and next > 0 { " {tables} !" } else { " {tables}" }
    }

    words += match (now, next) {
      (0, 0) => ""
      (0, _) => " +{next}"
      _ if now == next => " {now}"
      else => " {now}→{next}"
    }

    if words.has(' ') { stones.push(words) }
  }

  stones
}

fn expect_to_read(game: Game) {
  wait(1s)
  expect writing(game.square) == expected_writing(game)
}

test "the numbers run from the scoop's landing to its preview, and then the drain swallows" {
  set_time_limit(120s)
  tab = open_page()
  square = Plaza.piazza.square()
  tab.click("Lock the tilt")
  tab.set_frame_rate(20)
  wait(1s)
  var frames: List<Text> = [depths(square)]
  tab.click("Let it drop")
  while tab.is_visible("Look out below!") {
    if frames.last() != depths(square) { frames.push(depths(square)) }
    wait(50ms)
  }

  expect frames[0] == "E1 +1, F1 +2, G1 +1, F2 +1, E3 +1, G3 +1, E4 +1, F4 +2, G4 +1"
  expect frames[1..5] == ["", "F1 12", "F1 11, F2 1", "E1 1, F1 10, F2 1"]
  expect frames[frames.size - 2..] == [
    "E1 1, F1 2, G1 1, F2 1, E3 1, F3 1, G3 1, E4 1, F4 2, G4 1",
    "E1 1, F1 2, G1 1, F2 1, E3 1, G3 1, E4 1, F4 2, G4 1",
  ]
}

test "the canvas gives each stone's depth and its preview, all through a game" {
  set_time_limit(120s)
  plaza = Plaza.all[each(0..3)]
  tab = open_page()
  begin(tab, [plaza.title])
  var game = Game(plaza.square())
  while game.winner() is none {
    tilt = [2, 8, 5, 1, 9, 4, 7, 3][game.round]
    tab.type("Tilt", "{tilt}")
    game.aim(tilt)
    expect_to_read(game)
    tab.click("Lock the tilt")
    game.lock_tilt()
    if game.round < 2 {
      (upper, lower) = (spot_name(tilt), spot_name(tilt + 11))
      press_at(tab, in_gap(upper, lower, plaza))
      game.move_board(Move { to: gap(upper, lower) })
      expect_to_read(game)
    }

    let_it_drop(tab)
    game.drop_scoop()
    expect_to_read(game)
  }

  tab.click("Play again")
  expect_to_read(Game(plaza.square()))
}

test "a new game wipes away a scoop that's still spreading" {
  tab = open_page()
  square = Plaza.piazza.square()
  tab.click("Lock the tilt")
  tab.click("Let it drop")
  wait(1200ms)
  expect tab.is_visible("Look out below!") and depths(square).contains("F1")
  begin(tab, [])
  wait(5s)
  expect_to_read(Game(square))
}

// The color of each stone, a little to the left of its number.
fn colors(tab: BrowserTab, square: Square, spots: [Spot]) -> List<Text> {
  wait(1s)
  spots.map(spot => {
    center = middle(square, spot)
    color_now(tab, in_picture(center.x - 24.0, center.y))
  })
}

test "when a game ends, cream is painted on just the stones that have it" {
  set_time_limit(120s)
  tab = open_page()
  tab.click("Mark in gold")
  var game = Game(Plaza.piazza.square())
  paving = every_spot.filter(spot => game.square[spot].kind is :paving | :drain)

  // A preview tints only the half of the square that the cone leans to.
  tab.type("Tilt", "9")
  bare_on_the_left = colors(tab, game.square, paving)
  tab.type("Tilt", "1")
  bare_on_the_right = colors(tab, game.square, paving)
  game.aim(1)
  while game.winner() is none {
    tab.click("Lock the tilt")
    let_it_drop(tab)
    game.lock_tilt()
    game.drop_scoop()
  }

  for i, painted in colors(tab, game.square, paving) {
    bare = if paving[i] % 11 <= 5 { bare_on_the_left[i] } else { bare_on_the_right[i] }
    expect (painted != bare) == (game.square[paving[i]].cream > 0)
  }
}

// What's written across the sky in the latest frame.
fn sky_words() -> Text {
  latest = Onlooker.see.calls.last() else panic("nothing is drawn")
  latest.args.frame.filter(word => word.place.y < 100.0).map(word => word.text).join("")
}

test "an hour's stones, previews and colors are the same before it, in it and after it" {
  set_time_limit(120s)
  tab = open_page()
  tab.click("Mark in gold")
  square = Plaza.piazza.square()
  spots = "B1 F1 D2 G4 F6".words().list().map(at)
  tab.click(hour_tab("5 pm"))
  wait(1s)
  foreseen = (colors(tab, square, spots), writing(square))
  expect sky_words() == "Only foreseen: 5 pm" and foreseen.1.has("D8 7 ! +1")

  tab.click("Back to now")
  for _ in 0..5 { pour_at(tab, 5) }
  expect (colors(tab, square, spots), writing(square)) == foreseen and sky_words() == ""

  pour_at(tab, 5)
  expect writing(square) != foreseen.1
  tab.click(hour_tab("5 pm"))
  wait(1s)
  expect (colors(tab, square, spots), writing(square)) == foreseen and sky_words() == "Past: 5 pm"
  tab.click("Play from here")
  expect (colors(tab, square, spots), writing(square)) == foreseen and sky_words() == ""
}
