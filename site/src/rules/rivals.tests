import random
import ./helpers { alley, at, flat_square, game_in_progress, gap }
import ./plazas { Plaza }
import ./square { Stone, table_count }

fn play_out(plaza: Plaza, seed: Int, is_sweeping: Bool = true) -> Game {
  var game = Game(plaza.square()), rng = random.new(seed)
  while game.winner() is none {
    tilts = best_tilts(game)
    game.aim(tilts[rng.below(tilts.size)])
    game.lock_tilt()
    if is_sweeping {
      for move in sweeper_moves(game) { game.move_board(move) }
    }

    game.drop_scoop()
  }

  game
}

test "every square has eight tables, and plain paving wherever a scoop can land" {
  square = Plaza.all[each(0..3)].square()
  expect table_count(square) == 8 and square[1..10].all(stone => stone.kind == :paving)
}

test "a sweeper who does nothing loses" {
  expect play_out(Plaza.all[each(0..3)], 1, is_sweeping: false).winner() == :cone
}

test "either side can beat the page in every square" {
  set_time_limit(120s)
  for (plaza, cone_seed, sweeper_seed) in [
    (Plaza.piazza, 3, 2),
    (Plaza.steps, 5, 8),
    (Plaza.market, 5, 1),
  ] {
    expect play_out(plaza, cone_seed).winner() == :cone
    expect play_out(plaza, sweeper_seed).winner() == :sweeper
  }
}

test "the cone goes for a table that it can reach" {
  var square: Square = flat_square()
  square[at("A3")].kind = :cafe_table
  expect best_tilts(Game(square)).all(tilt => tilt <= 2)
}

test "the sweeper blocks the alley to a table" {
  paving = Stone { kind: :paving, height: 0 }
  var game = Game(alley([paving, paving, paving, paving, Stone { kind: :cafe_table, height: 0 }]))
  game.lock_tilt()
  expect clean_count(game.preview().after) == 0
  for move in sweeper_moves(game) { game.move_board(move) }
  expect clean_count(game.preview().after) == 1
}

test "a sweeper that's interrupted has just the rest of its moves to come" (seed: u32) {
  set_time_limit(120s)
  var rng = random.new(seed)
  var game = game_in_progress(edit rng, rounds: seed % 8)
  game.aim(1 + rng.below(9))
  game.lock_tilt()
  is_sleepy = rng.below(2) == 0
  var plan = sweeper_moves(game)
  if is_sleepy { plan.truncate(1) }
  for made, move in plan {
    expect moves_to_come(game, is_sleepy) == plan[made..]
    game.move_board(move)
  }

  expect moves_to_come(game, is_sleepy).is_empty()
}
