import ./helpers { at, flat_square, gap }

fn game_with_tables(names: Str) -> Game {
  var square: Square = flat_square()
  for name in names.words() { square[at(name)].kind = :cafe_table }
  Game(square)
}

fn pass_round(edit game: Game) {
  game.lock_tilt()
  game.drop_scoop()
}

fn place(edit game: Game, column: Str) {
  game.move_board(Move { to: gap("{column}7", "{column}8") })
}

test "exactly half the tables is enough for the sweeper, but only at sunset" {
  var game = game_with_tables("F2 E1 A8 K8")
  for _ in 0..7 { pass_round(edit game) }
  expect clean_count(game.square) == 2 and game.winner() is none
  pass_round(edit game)
  expect game.winner() == :sweeper and game.turn() is none
  expect game.on_square() == 12 + 14 + 16 + 18 + 20 + 22 + 24 + 26
}

test "the cone wins as soon as fewer than half are clean, and play stops" {
  var game = game_with_tables("F2 E1 K8")
  pass_round(edit game)
  expect game.winner() == :cone
  pass_round(edit game)
  expect game.round == 1
}

test "each side acts only in its turn" {
  var game = game_with_tables("K8")
  expect place(edit game, "A") fails Refusal.wrong_turn
  game.drop_scoop()
  expect game.round == 0
  game.aim(2)
  game.lock_tilt()
  game.aim(7)
  expect game.tilt == 2
}

test "the sweeper has two moves a round, and lifting a new board gives its move back" {
  var game = game_with_tables("K8")
  game.lock_tilt()
  place(edit game, "A")
  expect place(edit game, "A") fails Refusal.no_room
  place(edit game, "B")
  expect place(edit game, "C") fails Refusal.out_of_moves
  game.move_board(Move { from: gap("A7", "A8") })
  expect game.boards.moves_left() == 1
  expect game.move_board(Move { from: gap("A7", "A8") }) fails Refusal.no_board
  game.put_boards_back()
  expect game.boards.in_cart() == 5
}

test "once five boards stand, one has to be moved" {
  var game = game_with_tables("K8")
  for column in "A B C D E".words() {
    game.lock_tilt()
    place(edit game, column)
    game.drop_scoop()
  }

  game.lock_tilt()
  expect place(edit game, "F") fails Refusal.cart_empty
  game.move_board(Move { from: gap("A7", "A8"), to: gap("F7", "F8") })
  expect game.boards.moves_left() == 1 and game.boards.in_cart() == 0
}
