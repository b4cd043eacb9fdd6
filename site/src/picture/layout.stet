// Where things are in the picture. The square is seen from above and in front, so a stone is drawn
// further down for each step that it's lower.
import ../rules/game { Tilt, leftmost_tilt, rightmost_tilt, upright }
import ../rules/grid { Gap, Spot, all_gaps, column_of, row_of }
import ../rules/square { Square, fits_board }

pub const picture_width = 960.0
pub const picture_height = 830.0
pub const stone_width = 80.0
pub const stone_depth = 54.0
pub const step_rise = 8.0
pub const square_left = 40.0
pub const square_top = 334.0

pub data Point { x: F64, y: F64 }

pub fn between(from: F64, to: F64, part: F64) -> F64 { from + (to - from) * part }

pub fn Point.toward(self, other: Point, part: F64) -> Point {
  Point { x: between(@x, other.x, part), y: between(@y, other.y, part) }
}

pub fn Point.distance(self, other: Point) -> F64 { (@x - other.x).hypot(@y - other.y) }

pub fn center_of(square: Square, spot: Spot) -> Point {
  steps_down = F64(square[upright].height - square[spot].height)
  Point {
    x: square_left + (F64(column_of(spot)) + 0.5) * stone_width,
    y: square_top + (F64(row_of(spot)) + 0.5) * stone_depth + steps_down * step_rise,
  }
}

pub fn tilt_near(point: Point) -> Tilt {
  ((point.x - square_left) / stone_width).floor().to_int_clamped(leftmost_tilt, rightmost_tilt)
}

pub fn middle_of(square: Square, gap: Gap) -> Point {
  center_of(square, gap.first).toward(center_of(square, gap.second), 0.5)
}

// A standing board's size inside its rim, and how far above its gap it's drawn.
pub data Plank { length: F64, width: F64, rise: F64 }

pub const plank_rim = 2.0

pub fn plank_in(gap: Gap) -> Plank {
  if gap.is_level() {
    Plank { length: 78, width: 14, rise: 4 }
  } else {
    Plank { length: 56, width: 10, rise: 3 }
  }
}

// How far a point is outside a strip that lies along a gap.
fn distance_to_strip(point: Point, gap: Gap, middle: Point, length: F64, width: F64) -> F64 {
  (across, down) = ((point.x - middle.x).abs(), (point.y - middle.y).abs())
  (along, aside) = if gap.is_level() { (across, down) } else { (down, across) }
  max(0.0, along - length / 2.0).hypot(max(0.0, aside - width / 2.0))
}

fn is_on_board(square: Square, gap: Gap, point: Point) -> Bool {
  (plank, foot) = (plank_in(gap), middle_of(square, gap))
  middle = Point { ..foot, y: foot.y - plank.rise }
  distance_to_strip(point, gap, middle, plank.length, plank.width) <= plank_rim
}

fn distance_to_joint(square: Square, gap: Gap, point: Point) -> F64 {
  length = if gap.is_level() { stone_width } else { stone_depth }
  distance_to_strip(point, gap, middle_of(square, gap), length, 0)
}

// The topmost board that's drawn at this point. Failing that, it's the gap with the nearest joint,
// of those that take a board and have their middles within half a stone.
pub fn gap_near(square: Square, boards: [Gap], point: Point) -> Gap? {
  if boards.last_where(gap => is_on_board(square, gap, point)) is some(board) { return board }
  all_gaps()
    .filter(gap => fits_board(square, gap))
    .filter(gap => middle_of(square, gap).distance(point) <= stone_width / 2.0)
    .min_by(gap => distance_to_joint(square, gap, point))
}
