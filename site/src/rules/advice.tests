import ./helpers { at, flat_square, gap }
import ./plazas { Plaza }

// Planters fill all but the top row, and a nook under B1 with a table in it.
fn nook() -> Game {
  var square: Square = flat_square()
  for spot in 11..88 { square[spot].kind = :planter }
  square[at("B2")].kind = :cafe_table
  Game(square)
}

test "the quickest siege pours right beside the board" {
  [only] = suggestions(nook()) else panic("there's one line")
  expect only.line.gaps == [gap("B1", "B2")]

  // With at most 3 on B1, the row holds no more than 3 + 3 + 2 + 1 of the first 12 units.
  expect only.siege == Siege { tilt: 1, round: 0 }
}

test "a tilt that's locked far away puts the siege off" {
  var game = nook()
  game.aim(9)
  game.lock_tilt()
  expect suggestions(game)[0].siege == Siege { tilt: 1, round: 1 }
}

test "a line that no tilt can top has no siege" {
  var square: Square = flat_square()
  square[at("A8")].kind = :cafe_table
  expect suggestions(Game(square)).map(found => found.siege is none) == [true]
}

test "a line that saves a table from this scoop comes before a wider bargain" {
  var square: Square = flat_square()
  for name in "F2 A8".words() { square[at(name)].kind = :cafe_table }
  var game = Game(square)
  expect suggestions(game).map(found => found.line.gaps.size) == [2, 4]
  game.lock_tilt()
  expect suggestions(game).map(found => found.line.gaps.size) == [4, 2]
}

test "every square opens with three suggestions" {
  expect suggestions(Game(Plaza.all[each(0..3)].square())).size == 3
}

test "a siege reckons with the other boards, less the spares that the line would take" {
  line = suggestions(nook())[0].line
  spares = "A B C D E".words().list().map(column => gap("{column}7", "{column}8"))
  expect once_built(line, spares[..4]) == line.gaps + spares[..4]
  expect once_built(line, spares) == line.gaps + spares[1..]
  expect once_built(line, line.gaps + spares[..4]) == line.gaps + spares[..4]
}
