import random
import ./boards { Move }
import ./grid { Spot }
import ./helpers { at, flat_square, game_in_progress, gap, sweeper_to_move }
import ./plazas { Plaza }

// Planters fill all but the top row, and a nook under B1 with a table in it.
fn nook() -> Game {
  var square: Square = flat_square()
  for spot in 11..88 { square[spot].kind = :planter }
  square[at("B2")].kind = :cafe_table
  Game(square)
}

test "the quickest siege pours right beside the board" {
  [only] = suggestions(nook()) else panic("there's one line")
  expect only.line.gaps == [gap("B1", "B2")]

  // With at most 3 on B1, the row holds no more than 3 + 3 + 2 + 1 of the first 12 units.
  expect only.siege == Siege { tilt: 1, round: 0 }
}

test "a tilt that's locked far away puts the siege off" {
  var game = nook()
  game.aim(9)
  game.lock_tilt()
  expect suggestions(game)[0].siege == Siege { tilt: 1, round: 1 }
}

test "a line that no tilt can top has no siege" {
  var square: Square = flat_square()
  square[at("A8")].kind = :cafe_table
  expect suggestions(Game(square)).map(found => found.siege is none) == [true]
}

test "a line that saves a table from this scoop comes before a wider bargain" {
  var square: Square = flat_square()
  for name in "F2 A8".words() { square[at(name)].kind = :cafe_table }
  var game = Game(square)
  expect suggestions(game).map(found => found.line.gaps.size) == [2, 4]
  game.lock_tilt()
  expect suggestions(game).map(found => found.line.gaps.size) == [4, 2]
}

test "every square opens with three suggestions" {
  expect suggestions(Game(Plaza.all[each(0..3)].square())).size == 3
}

fn after_pouring(plaza: Plaza, tilts: [Tilt]) -> Game {
  var game = Game(plaza.square())
  for tilt in tilts {
    game.aim(tilt)
    game.lock_tilt()
    game.drop_scoop()
  }

  game
}

test "before the last scoop, the hints are lines that two moves can finish" {
  game = after_pouring(:steps, [1, 1, 1, 1, 1, 1, 1])
  expect game.winner() is none
  expect suggestions(game).map(hint => hint.line.gaps)
    == [[gap("G7", "G8"), gap("G8", "H8")], [gap("J7", "J8"), gap("I8", "J8")]]
}

test "a hint follows a board that's just been stood in an equally narrow place" {
  var square: Square = nook().square
  square[at("B2")].kind = :paving
  square[at("B3")].kind = :cafe_table
  var game = Game(square)
  game.lock_tilt()
  expect suggestions(game).map(hint => hint.line.gaps) == [[gap("B2", "B3")]]
  game.move_board(Move { to: gap("B1", "B2") })
  expect suggestions(game).map(hint => hint.line.gaps) == [[gap("B1", "B2")]]
}

test "a siege reckons with the other boards, less the spares that the line would take" {
  line = suggestions(nook())[0].line
  spares = "A B C D E".words().list().map(column => gap("{column}7", "{column}8"))
  expect once_built(line, spares[..4]) == line.gaps + spares[..4]
  expect once_built(line, spares) == line.gaps + spares[1..]
  expect once_built(line, line.gaps + spares[..4]) == line.gaps + spares[..4]
}

// Presses Build. If the round's moves run out, the rest of the line is stood by hand.
fn boards_after_building(game: Game, line: Line) -> List<Gap> {
  var built = copy game
  for move in moves_to_build(game, line) { built.move_board(move) }
  left = line.missing(built.boards.standing)
  expect left.size <= max(0, line.missing(game.boards.standing).size - game.boards.moves_left())

  var boards = built.boards.standing + left
  for spare in spare_boards(game) {
    if boards.size > 5 and not line.gaps.has(spare) { boards.retain(board => board != spare) }
  }

  boards
}

// The round in which cream first gets behind a line, if the cone takes this tilt as soon as it may
// and keeps to it. Sunset is round 8.
fn round_of_breach(game: Game, line: Line, tilt: Tilt) -> Int {
  var locked = copy game
  locked.aim(tilt)
  locked.lock_tilt()
  boards = boards_after_building(locked, line)
  var square: Square = copy game.square
  for round in game.round..8 {
    landing = if round == game.round { locked.tilt } else { tilt }
    outcome = pour(square, boards, landing, 12 + 2 * round)
    if outcome.waves.flatten().any(flow => line.shelters(flow.to)) { return round }
    square = outcome.after
  }

  8
}

fn expect_true_hints(game: Game) {
  hints = suggestions(game)
  moves_today = 2 * (8 - game.round)
  expect hints.is_empty() == survey(game.square, game.boards.at_start)
    .all(line => line.gaps.count(way => not game.boards.at_start.has(way)) > moves_today)
  for hint in hints {
    rounds = List.filled_by(9, index => round_of_breach(game, hint.line, index + 1))
    expect rounds.min() == (hint.siege?.round else 8)
    if hint.siege is some(siege) { expect rounds[siege.tilt - 1] == siege.round }
  }
}

test "a built line gives way when its hint says, and no steady pour tops it sooner" (seed: u32) {
  set_time_limit(120s)
  var rng = random.new(seed)
  var game = game_in_progress(edit rng, rounds: seed % 8)
  game.aim(1 + rng.below(9))
  if rng.below(2) == 0 { game.lock_tilt() }
  expect_true_hints(game)

  // The hints have to be true partway through the sweeper's turn too.
  first = suggestions(game).first() else return
  move = moves_to_build(game, first.line).first() else return
  game.move_board(move)
  expect_true_hints(game)
}

fn tables_listed(game: Game) -> List<List<Spot>> { suggestions(game).map(hint => hint.line.tables) }

fn expect_rows_to_hold(game: Game) {
  hints = suggestions(game)
  for hint in hints {
    var built = copy game
    for move in moves_to_build(game, hint.line) { built.move_board(move) }
    expect tables_listed(built) == hints.map(it => it.line.tables)
  }
}

test "the hints keep their rows when one of them is built" (seed: u32) {
  set_time_limit(120s)
  expect_rows_to_hold(sweeper_to_move(seed))
}

test "a hint stays listed when Build takes one of its boards as a spare" {
  expect_rows_to_hold(sweeper_to_move(7))
}

// The cart is empty. With the cone on the right, Build takes H5–H6, and otherwise F1–F2.
fn game_with_a_doubtful_spare() -> Game {
  var game = Game(Plaza.steps.square())
  for (tilt, first, second) in [
    (9, gap("H5", "H6"), Move { to: gap("H5", "I5") }),
    (6, gap("F1", "F2"), Move { to: gap("E7", "E8") }),
    (3, gap("C1", "D1"), Move { from: gap("H5", "I5"), to: gap("E1", "E2") }),
  ] {
    game.aim(tilt)
    game.lock_tilt()
    game.move_board(Move { to: first })
    game.move_board(second)
    game.drop_scoop()
  }

  game
}

test "a hint for the cone reckons with the spare that Build will take once it has aimed" {
  var game = game_with_a_doubtful_spare()
  before = suggestions(game)
  game.aim(each(1..=9))
  expect_true_hints(game)
  expect suggestions(game) == before
}
