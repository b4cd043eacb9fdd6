// Lets tests name stones and gaps as a player would, and lay out small cases.
import random
import ./boards { Move }
import ./game { Game }
import ./grid { Direction, Gap, Spot, all_gaps, columns, gap_between, neighbor, spot_count }
import ./plazas { Plaza }
import ./rivals { sweeper_moves }
import ./square { Kind, Square, Stone, fits_board }

pub fn at(name: Str) -> Spot { Int(name[1] - '1') * columns + Int(name[0] - 'A') }

pub fn gap(a: Str, b: Str) -> Gap { gap_between(at(a), at(b)) }

pub fn flat_square() -> Square { List.filled(spot_count, Stone { kind: :paving, height: 0 }) }

// A square of planters, with these stones running down from F1.
pub fn alley(stones: [Stone]) -> Square {
  var square = List.filled(spot_count, Stone { kind: :planter, height: 0 })
  for row, stone in stones { square[at("F1") + row * columns] = stone }
  square
}

// An uneven square with things scattered over it, and boards to go with it.
pub fn rough_square(edit rng: random.Rng, wet_rows: Int) -> (Square, List<Gap>) {
  var square = flat_square(), boards = List<Gap>()
  for spot in 0..spot_count {
    kind: Kind = match rng.below(24) {
      0 => :cafe_table
      1 => :drain
      2..=7 => :planter
      else => :paving
    }

    is_wet = spot < wet_rows * columns and kind != :planter and rng.below(3) == 0
    square[spot] = Stone {
      kind,
      height: rng.below(4),
      cream: if is_wet { rng.below(6) } else { 0 },
    }

    if rng.below(6) == 0 and neighbor(spot, Direction.all[rng.below(4)]) is some(other) {
      if not boards.has(gap_between(spot, other)) { boards.push(gap_between(spot, other)) }
    }
  }

  (square, boards)
}

// One of the page's squares at the cone's turn, after up to this many rounds of careless play. Half
// the boards go in the scoop's way, where they make a difference.
pub fn game_in_progress(edit rng: random.Rng, rounds: Int) -> Game {
  var game = Game(Plaza.all[rng.below(3)].square())
  anywhere = all_gaps().filter(way => fits_board(game.square, way))
  for _ in 0..rounds {
    var next = copy game
    next.aim(1 + rng.below(9))
    next.lock_tilt()
    for _ in 0..2 {
      (standing, outcome) = (copy next.boards.standing, next.preview())
      free = anywhere.filter(way => not standing.has(way))
      in_the_way = free.filter(way => outcome.crosses(way))
      choices = if in_the_way.is_empty() or rng.below(2) == 0 { free } else { in_the_way }
      from = if standing.size == 5 { some(standing[rng.below(5)]) } else { none }
      next.move_board(Move { from, to: choices[rng.below(choices.size)] })
    }

    next.drop_scoop()
    if next.winner() is not none { break }
    game = next
  }

  game
}

// The game at the sweeper's turn, in which a board may have been moved already.
pub fn sweeper_to_move(seed: u32) -> Game {
  var rng = random.new(seed)
  var game = game_in_progress(edit rng, rounds: seed % 8)
  game.aim(1 + rng.below(9))
  game.lock_tilt()
  if rng.below(3) == 0 and sweeper_moves(game).first() is some(move) { game.move_board(move) }
  game
}
