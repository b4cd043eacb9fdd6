// Turns what the pointer does on the picture into tilts and moves. A board only moves when the
// pointer is let go, so a gesture that's interrupted changes nothing.
import ./person
import ./picture/layout { Point, gap_near, picture_width, tilt_near }
import ./play
import ./rules/boards { Move }
import ./rules/grid { Gap }
import ./stray_press

type Grip = cone | board(Gap) | new_board
type Gesture { pointer: Int, grip: Grip }

var gesture: Gesture? = none

// The gap that's being pointed at.
pub var cursor: Gap? = none

pub live carried = if @gesture?.grip is some(:board(gap)) { some(gap) } else { none }

task let_go_when_the_turn_ends {
  restart on person.side_to_play

  cancel()
}

fn point_of(event: PointerEvent) -> Point {
  scale = picture_width / event.width
  Point { x: event.x * scale, y: event.y * scale }
}

fn gap_under(event: PointerEvent) -> Gap? {
  gap_near(play.game.square, play.game.boards.standing, point_of(event))
}

pub fn press(event: PointerEvent) {
  if event.button != 0 or @gesture is not none or stray_press.is_second_half(event) { return }
  side = person.side_to_play else return
  grip: Grip = match gap_under(event) {
    _ if side == :cone => :cone
    some(gap) if play.game.boards.standing.has(gap) => :board(gap)
    else => :new_board
  }

  @gesture = Gesture { pointer: event.id, grip }
  slide(event)
}

pub fn slide(event: PointerEvent) {
  if @gesture is some(held) and held.pointer != event.id { return }
  if @gesture?.grip == :cone { person.aim(tilt_near(point_of(event))) }
  if person.side_to_play == :sweeper { @cursor = gap_under(event) }
}

pub fn release(event: PointerEvent) {
  held = @gesture else return
  if held.pointer != event.id { return }
  slide(event)
  match held.grip {
    // A board that's let go where it stood was clicked, which sends it back to the cart.
    :board(from) =>
      person.move_board(Move { from, to: if @cursor == from { none } else { @cursor } })
    :new_board if @cursor is not none => person.move_board(Move { to: @cursor })
    else => {}
  }

  cancel()
}

pub fn leave() {
  if @gesture is none { @cursor = none }
}

pub fn cancel() {
  @gesture = none
  @cursor = none
}
