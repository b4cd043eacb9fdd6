// Keeps a press from doing something that the person didn't mean. There are four accidents, and
// each has its part of this file.
import widgets/dialog
import ./rules/game { Tilt }

// Accident 1: a double click on Lock the tilt ends the next turn too. The same button ends both
// turns, so Stet lets both clicks through.

pub fn is_repeat_click(event: PointerEvent) -> Bool { event.click_count >= 2 }

// Accident 2: the first half of a double click or tap closes a dialog or starts a new game, and the
// second falls on what lay behind. Stet drops that for a button, but not for the picture or the
// slider. So Dialog and VanishingRow note the first half, and hand.stet and Slider ignore the
// second.

const longest_pause = 500ms

// How far apart the two halves may land, in pixels.
const mouse_slip = 10.0
const finger_slip = 40.0

data Press { x: F64, y: F64, time_ms: F64, slip: F64 }

var first_half: Press? = none

fn note_first_half(event: PointerEvent) {
  slip = if event.touch or event.pen { finger_slip } else { mouse_slip }
  @first_half = Press { x: event.client_x, y: event.client_y, time_ms: event.time_stamp, slip }
}

pub fn is_second_half(event: PointerEvent) -> Bool {
  first = @first_half else return false
  event.time_stamp - first.time_ms <= F64(longest_pause.ms())
    and (event.client_x - first.x).hypot(event.client_y - first.y) <= first.slip
}

pub view Dialog(on.close, children: view(), ...dialog) {
  <dialog.Dialog on.close={on.close()} on.pointerup={note_first_half(event)} ...>
    children()
  </dialog.Dialog>
}

// A row of buttons that each go away when they're pressed.
pub view VanishingRow(children: view(), ...div) {
  <div on.pointerup={note_first_half(event)} ...>children()</div>
}

// Accident 3: a swipe that's meant to scroll begins on the slider, which moves as soon as a finger
// lands. The browser cancels the pointer once it starts to scroll, and the tilt is then put back.

pub view Slider(tilt: Tilt, on.tilt: Tilt, ...input) {
  var tilt_at_press: Tilt = tilt

  // This is for accident 2. Preventing a touch's default isn't enough, since a busy browser doesn't
  // wait to be told.
  action ignore_input() {
    restart if running

    await sleep(longest_pause)
  }

  // A tap that just misses the slider moves it too, and then only a mousedown comes here.
  <input
    type="range"
    ...
    value={tilt}
    on.input={if not ignore_input.running { on.tilt(value) }}
    on.pointerdown={
      @tilt_at_press = tilt
      if is_second_half(event) { ignore_input() }
    }
    on.mousedown={if is_second_half(event) { ignore_input() }}
    on.pointercancel={on.tilt(@tilt_at_press)}
  />
}

// Accident 4: one click too many on Let it drop, however late, lands on Play again and wipes the
// finished game. So Play again stays above that spot, which takes three things:
// - Ending, in turn.stet, is shorter than the card that it replaces.
// - This column keeps the height that it had at the last press. It has less to show once the game
//   is over, and if it shrank, a scrolled page would slide back.
// - While a game may be ending, the browser isn't allowed to scroll to keep the lower cards in
//   place, which would move Play again down.

pub view SteadyColumn(may_be_ending: Bool, children: view()) {
  var held_height = 0.0

  <aside
    style.min-height="{@held_height}px"
    style.overflow-anchor={if may_be_ending { "none" } else { "auto" }}
    on.pointerdown={@held_height = event.height}
  >
    children()
  </aside>
}
