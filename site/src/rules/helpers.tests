// Lets tests name stones and gaps as a player would, and lay out small cases.
import ./grid { Gap, Spot, columns, gap_between, spot_count }
import ./square { Square, Stone }

pub fn at(name: Str) -> Spot { Int(name[1] - '1') * columns + Int(name[0] - 'A') }

pub fn gap(a: Str, b: Str) -> Gap { gap_between(at(a), at(b)) }

pub fn flat_square() -> Square { List.filled(spot_count, Stone { kind: :paving, height: 0 }) }

// A square of planters, with these stones running down from F1.
pub fn alley(stones: [Stone]) -> Square {
  var square = List.filled(spot_count, Stone { kind: :planter, height: 0 })
  for row, stone in stones { square[at("F1") + row * columns] = stone }
  square
}
