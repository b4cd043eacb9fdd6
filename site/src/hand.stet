// Turns what the pointer does on the picture into tilts.
import ./picture/layout { Point, picture_width, tilt_near }
import ./play

fn point_of(event: PointerEvent) -> Point {
  scale = picture_width / event.width
  Point { x: event.x * scale, y: event.y * scale }
}

pub fn press(event: PointerEvent) { play.aim(tilt_near(point_of(event))) }
