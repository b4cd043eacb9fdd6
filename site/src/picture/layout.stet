// Where things are in the picture. The square is seen from above and in front, so a stone is drawn
// further down for each step that it's lower.
import ../rules/game { Tilt, leftmost_tilt, rightmost_tilt, upright }
import ../rules/grid { Gap, Spot, all_gaps, column_of, row_of }
import ../rules/square { Square, fits_board }

pub const picture_width = 960.0
pub const picture_height = 830.0
pub const stone_width = 80.0
pub const stone_depth = 54.0
pub const step_rise = 8.0
pub const square_left = 40.0
pub const square_top = 334.0

pub data Point { x: F64, y: F64 }

pub fn between(from: F64, to: F64, part: F64) -> F64 { from + (to - from) * part }

pub fn Point.toward(self, other: Point, part: F64) -> Point {
  Point { x: between(@x, other.x, part), y: between(@y, other.y, part) }
}

pub fn Point.distance(self, other: Point) -> F64 { (@x - other.x).hypot(@y - other.y) }

pub fn center_of(square: Square, spot: Spot) -> Point {
  steps_down = F64(square[upright].height - square[spot].height)
  Point {
    x: square_left + (F64(column_of(spot)) + 0.5) * stone_width,
    y: square_top + (F64(row_of(spot)) + 0.5) * stone_depth + steps_down * step_rise,
  }
}

pub fn tilt_near(point: Point) -> Tilt {
  ((point.x - square_left) / stone_width).floor().to_int_clamped(leftmost_tilt, rightmost_tilt)
}

pub fn middle_of(square: Square, gap: Gap) -> Point {
  center_of(square, gap.first).toward(center_of(square, gap.second), 0.5)
}

// The nearest gap that takes a board, if there's one within half a stone.
pub fn gap_near(square: Square, point: Point) -> Gap? {
  gaps = all_gaps().filter(gap => fits_board(square, gap))
  nearest = try gaps.min_by(gap => middle_of(square, gap).distance(point))
  if middle_of(square, nearest).distance(point) <= stone_width / 2.0 { nearest } else { none }
}
