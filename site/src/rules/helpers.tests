// Lets tests name stones and gaps as a player would, and lay out small cases.
import random
import ./grid { Direction, Gap, Spot, columns, gap_between, neighbor, spot_count }
import ./square { Kind, Square, Stone }

pub fn at(name: Str) -> Spot { Int(name[1] - '1') * columns + Int(name[0] - 'A') }

pub fn gap(a: Str, b: Str) -> Gap { gap_between(at(a), at(b)) }

pub fn flat_square() -> Square { List.filled(spot_count, Stone { kind: :paving, height: 0 }) }

// A square of planters, with these stones running down from F1.
pub fn alley(stones: [Stone]) -> Square {
  var square = List.filled(spot_count, Stone { kind: :planter, height: 0 })
  for row, stone in stones { square[at("F1") + row * columns] = stone }
  square
}

// An uneven square with things scattered over it, and boards to go with it.
pub fn rough_square(edit rng: random.Rng, wet_rows: Int) -> (Square, List<Gap>) {
  var square = flat_square(), boards = List<Gap>()
  for spot in 0..spot_count {
    kind: Kind = match rng.below(24) {
      0 => :cafe_table
      1 => :drain
      2..=7 => :planter
      else => :paving
    }

    is_wet = spot < wet_rows * columns and kind != :planter and rng.below(3) == 0
    square[spot] = Stone {
      kind,
      height: rng.below(4),
      cream: if is_wet { rng.below(6) } else { 0 },
    }

    if rng.below(6) == 0 and neighbor(spot, Direction.all[rng.below(4)]) is some(other) {
      if not boards.has(gap_between(spot, other)) { boards.push(gap_between(spot, other)) }
    }
  }

  (square, boards)
}
