// If the first half of a double click or tap closes a dialog or starts a new game, the second falls
// on something else. Stet drops that for a button, but the picture and the slider have to ask here.

const longest_pause_ms = 500.0

// How far apart the two halves may land, in pixels.
const mouse_slip = 10.0
const finger_slip = 40.0

data Press { x: F64, y: F64, time_ms: F64, slip: F64 }

var first_half: Press? = none

pub fn note_first_half(event: PointerEvent) {
  slip = if event.touch or event.pen { finger_slip } else { mouse_slip }
  @first_half = Press { x: event.client_x, y: event.client_y, time_ms: event.time_stamp, slip }
}

pub fn is_second_half(event: PointerEvent) -> Bool {
  first = @first_half else return false
  event.time_stamp - first.time_ms <= longest_pause_ms
    and (event.client_x - first.x).hypot(event.client_y - first.y) <= first.slip
}
