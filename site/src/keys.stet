// Playing by keyboard. The arrows pick a stone, and W, A, S and D are its four sides.
import widgets/shortcuts { Command, Listener }
import ./person
import ./play
import ./rules/boards { Move }
import ./rules/game { Tilt, upright }
import ./rules/grid { Direction, Spot, columns, gap_between, neighbor }

pub type Action = step(Direction) | toggle_board(Direction) | end_turn | take_back | back_to_now

pub const commands: List<Command<Action>> = [
  Command { id: Action.step(:left), label: "Tilt or step left", keys: "left" },
  Command { id: Action.step(:right), label: "Tilt or step right", keys: "right" },
  Command { id: Action.step(:up), label: "Step up", keys: "up" },
  Command { id: Action.step(:down), label: "Step down", keys: "down" },
  Command { id: Action.toggle_board(:up), label: "Board above", keys: "w" },
  Command { id: Action.toggle_board(:left), label: "Board on the left", keys: "a" },
  Command { id: Action.toggle_board(:down), label: "Board below", keys: "s" },
  Command { id: Action.toggle_board(:right), label: "Board on the right", keys: "d" },
  Command { id: Action.end_turn, label: "End your turn", keys: "e" },
  Command { id: Action.take_back, label: "Take back", keys: "z" },
  Command { id: Action.back_to_now, label: "Back to now", keys: "escape" },
]

const first_stone = 3 * columns + upright

var listener = Listener()

// This is none until a key is used, so that people with a pointer never see it.
var stone: Spot? = none
pub live chosen_stone = if person.side_to_play == :sweeper { @stone } else { none }

pub fn forget_stone() { @stone = none }

pub fn press(event: KeyEvent) {
  // A key that's held down would run through the rounds.
  if event.repeat and event.key == "Enter" { event.prevent_default() }
  command = @listener.press(event, commands) else return
  match command {
    :step(direction) => step(direction)
    _ if event.repeat => {}
    :toggle_board(side) => toggle_board(side)
    :end_turn => person.end_turn()
    :take_back => person.take_back()
    :back_to_now => person.back_to_now()
  }
}

fn step(direction: Direction) {
  if person.side_to_play == :sweeper {
    @stone = if @stone is some(from) { neighbor(from, direction) else from } else { first_stone }
  } else if neighbor(play.game.tilt, direction) is some(spot) and Tilt.of(spot) is some(tilt) {
    person.aim(tilt)
  }
}

fn toggle_board(side: Direction) {
  spot = @chosen_stone else return
  gap = gap_between(spot, neighbor(spot, side) else return)
  person.move_board(
    if play.game.boards.standing.has(gap) { Move { from: gap } } else { Move { to: gap } }
  )
}
