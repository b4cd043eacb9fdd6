// Where the paving stones lie, and the gaps between them. Row 0 is the top one, under the cone.
import json { Json }

pub const columns = 11
pub const rows = 8
pub const spot_count = columns * rows

// A stone's place, counted in reading order.
pub type Spot = Int where 0 <= it < spot_count

pub fn column_of(spot: Spot) -> Int { spot % columns }
pub fn row_of(spot: Spot) -> Int { spot / columns }

pub fn column_name(spot: Spot) -> Text { "{Char(u8(65 + column_of(spot)))}" }

// A name such as "C4", as on a map.
pub fn spot_name(spot: Spot) -> Text { "{column_name(spot)}{row_of(spot) + 1}" }

// Whether two stones share a side.
pub fn are_neighbors(a: Spot, b: Spot) -> Bool {
  claim result == ((column_of(a) - column_of(b)).abs() + (row_of(a) - row_of(b)).abs() == 1)

  (a - b).abs() == columns or ((a - b).abs() == 1 and row_of(a) == row_of(b))
}

// Cream that has a choice of equally low stones takes them in this order.
pub type Direction = down | left | right | up

pub fn neighbor(spot: Spot, direction: Direction) -> Spot? {
  claim if result is some(other) { are_neighbors(spot, other) }

  match direction {
    :down if row_of(spot) < rows - 1 => spot + columns
    :left if column_of(spot) > 0 => spot - 1
    :right if column_of(spot) < columns - 1 => spot + 1
    :up if row_of(spot) > 0 => spot - columns
    else => none
  }
}

// The joint between two stones, where a board can stand.
pub data Gap { first: Spot, second: Spot } where first < second and are_neighbors(first, second)
Gap is Json

pub fn gap_between(a: Spot, b: Spot) -> Gap {
  require are_neighbors(a, b)

  Gap { first: min(a, b), second: max(a, b) }
}

// Whether a board here runs from left to right.
pub fn Gap.is_level(self) -> Bool { @second - @first == columns }

pub fn Gap.name(self) -> Text { "{spot_name(@first)}–{spot_name(@second)}" }

pub fn all_gaps() -> List<Gap> {
  claim every gap: Gap { result.has(gap) }
  claim result.all_distinct(gap => gap)

  var gaps = List<Gap>()
  for first in 0..spot_count {
    invariant every gap: Gap { gap.first >= first or gaps.has(gap) }
    invariant gaps.all_distinct(gap => gap) and every gap in gaps { gap.first < first }

    if neighbor(first, :right) is some(second) { gaps.push(Gap { first, second }) }
    if neighbor(first, :down) is some(second) { gaps.push(Gap { first, second }) }
  }

  gaps
}
