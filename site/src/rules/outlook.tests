import random
import ./boards { Move }
import ./game { scoop_size }
import ./grid { column_name, spot_count }
import ./helpers { game_in_progress, gap, sweeper_to_move }
import ./plazas { Plaza }
import ./spill { pour }
import ./square { Square }

// The round in which each table is spoiled, from table 1 on, as in "7 - 3".
fn fates(outlook: Pour) -> Text {
  var words = List<Text>()
  for spot, stone in outlook.end.square {
    if not stone.is_table() { continue }
    words.push(if outlook.spoiling_round(spot) is some(round) { "{round}" } else { "-" })
  }

  words.join(" ")
}

test "in the cone's turn the outlook follows the tilt, and a tie for sharpest goes left" {
  var game = Game(Plaza.piazza.square())
  expect outlook_of(game).winning_round() == 7 and fates(outlook_of(game)) == "7 - 3 3 - - 5 6"
  expect column_name(sharpest_pour(game).tilt) == "F" and steady_pour(game, 6).winning_round() == 7
  game.aim(1)
  expect outlook_of(game).winning_round() is none and clean_count(outlook_of(game).end.square) == 4
}

test "a pour stops at the scoop that wins" {
  sharpest = sharpest_pour(Game(Plaza.steps.square()))
  expect column_name(sharpest.tilt) == "H" and fates(sharpest) == "- 0 4 - 2 - 4 5"
  expect sharpest.hours.map(hour => hour.round) == [0, 1, 2, 3, 4, 5]
}

test "a locked scoop lands first, and then the outlook follows the sharpest tilt" {
  var game = Game(Plaza.piazza.square())
  game.aim(1)
  game.lock_tilt()
  expect outlook_of(game).hours.map(hour => column_name(hour.tilt)).join("") == "BJJJJJ"
  game.move_board(Move { to: gap("B2", "B3") })
  expect outlook_of(game).hours.map(hour => column_name(hour.tilt)).join("") == "BEEEEEEE"
  expect outlook_of(game).winning_round() == 7 and fates(outlook_of(game)).starts_with("6")
}

test "a game that's over has no hours to come" {
  over = outlook_of(Game(Plaza.piazza.square())).end
  expect outlook_of(over).hours.is_empty() and outlook_of(over).end == over
}

// A plain model, which pours on a bare square and never plays a Game.
type Ending { won_at: Int?, clean: Int, spoiled_at: Map<Int, Int> }

fn model_ending(game: Game, tilt: Tilt) -> Ending {
  var square: Square = copy game.square, spoiled_at = Map<Int, Int>()
  for round in game.round..8 {
    landing = if round == game.round and game.turn() == :sweeper { game.tilt } else { tilt }
    after = pour(square, game.boards.standing, landing, scoop_size(round)).after
    for spot, stone in square {
      if stone.is_clean_table() and after[spot].cream > 0 { spoiled_at[spot] = round }
    }

    square = after
    if clean_count(square) < 4 {
      return Ending { won_at: round, clean: clean_count(square), spoiled_at }
    }
  }

  Ending { won_at: none, clean: clean_count(square), spoiled_at }
}

fn model_sharpest(game: Game) -> Tilt {
  endings = List.filled_by(9, i => model_ending(game, i + 1))
  soonest = endings.filter_map(it => it.won_at).min()
  fewest = endings.map(it => it.clean).min()
  index = endings.find_where(it => if soonest is none {
    it.clean == fewest
  } else {
    it.won_at == soonest
  })

  1 + (index else panic("there are tilts"))
}

test "the outlook agrees with a plain model, in either turn" (seed: u32, is_locked: Bool) {
  set_time_limit(120s)
  var rng = random.new(seed)
  game = if is_locked { sweeper_to_move(seed) } else { game_in_progress(edit rng, seed % 8) }
  sharpest = model_sharpest(game)
  expect sharpest_pour(game).tilt == sharpest

  outlook = outlook_of(game)
  ending = model_ending(game, if is_locked { sharpest } else { game.tilt })
  expect outlook.winning_round() == ending.won_at
  expect clean_count(outlook.end.square) == ending.clean
  for spot in 0..spot_count {
    expect outlook.spoiling_round(spot) == ending.spoiled_at.get(spot)
  }
}
