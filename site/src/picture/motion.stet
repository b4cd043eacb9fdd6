// What the picture is to show, and the amounts that glide toward it from frame to frame.
import ../rules/game { Game, round_count, upright }
import ../rules/grid { Gap, Spot, spot_count }
import ../rules/line { Line }
import ../rules/spill { Spill }
import ../rules/square { Square }
import ./color { Color }
import ./layout { Point, between, middle_of }

pub const fall_time = 600ms

const sweeper_post = Point { x: 598, y: 326 }

// How far the scoop has got.
pub type Drop = waiting | falling | spreading | draining

pub data Scene {
  game: Game,
  // While a scoop drops, this runs ahead of the game's own square.
  square: Square,
  tints: List<Color>,
  // Another hour than the present has a caption that names it.
  caption: Text?,
  is_foreseen: Bool,
  drop: Drop,
  preview: Spill?,
  marked: Line?,
  chosen_stone: Spot?,
  cursor: Gap?,
  carried: Gap?,
}

pub data Motion {
  seconds: F64 = 0,
  day: F64 = 0,
  lean: F64 = 0,
  fallen: F64 = 0,
  splashed: F64 = 0,
  regrown: F64 = 1,
  sweeper: Point = sweeper_post,
  depths: List<F64> = List.filled(spot_count, 0.0),
  tints: List<Color> = List.filled(spot_count, Color(0xffffff)),
}

// With `is_still`, for people who ask for less motion, everything jumps to its place.
pub fn Motion.advance(edit self, scene: Scene, seconds: F64, is_still: Bool) {
  quick = if is_still { 1.0 } else { 1.0 - (-12.0 * seconds).exp() }
  slow = if is_still { 1.0 } else { 1.0 - (-5.0 * seconds).exp() }
  if not is_still { @seconds += seconds }
  @day = between(@day, F64(scene.game.round) / F64(round_count), slow)
  @lean = between(@lean, F64(scene.game.tilt - upright), quick)
  @sweeper = @sweeper.toward(sweeper_goal(scene.game), slow)
  @splashed = if scene.drop == :spreading { between(@splashed, 1, slow) } else { 0.0 }
  @regrown = if scene.drop == :waiting { between(@regrown, 1, slow) } else { 0.0 }
  fall = if is_still { 1.0 } else { 1000.0 * seconds / F64(fall_time.ms()) }
  @fallen = if scene.drop == :falling { min(@fallen + fall, 1.0) } else { 0.0 }
  for spot, stone in scene.square {
    @depths[spot] = between(@depths[spot], F64(stone.cream), quick)

    // Cream that's shrinking away keeps the color that it had.
    if stone.cream > 0 { @tints[spot] = scene.tints[spot] }
  }
}

// The sweeper stands at the end of the newest board.
fn sweeper_goal(game: Game) -> Point {
  board = game.boards.standing.last() else return sweeper_post
  middle = middle_of(game.square, board)
  if board.is_level() {
    Point { x: middle.x + 47.0, y: middle.y + 12.0 }
  } else {
    Point { x: middle.x + 4.0, y: middle.y - 32.0 }
  }
}
