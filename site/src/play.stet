// The game in progress, and the steps of a round as they play out on the page.
import widgets/toasts
import ./picture/color { Color }
import ./picture/cone { flavor_of }
import ./picture/motion { Drop, fall_time }
import ./wording
import ./rules/boards { Move }
import ./rules/flow { Flow }
import ./rules/game { Game, Tilt, scoop_size }
import ./rules/grid { spot_count }
import ./rules/plazas { Plaza }
import ./rules/square { Square }

pub var game = Game(Plaza.piazza.square())
pub var drop = Drop.waiting

// The square as it's drawn, and the color of the cream on each stone. No rule reads these.
pub var shown: Square = Plaza.piazza.square()
pub var tints = List.filled(spot_count, Color(0xffffff))

pub live preview = if @game.winner() is none { some(@game.preview()) } else { none }

// The side that the person at the page can play right now.
pub live side_to_play = if @drop == :waiting { @game.turn() } else { none }

pub fn aim(tilt: Tilt) {
  if @side_to_play == :cone and tilt != @game.tilt { @game.aim(tilt) }
}

pub fn move_board(move: Move) {
  if @side_to_play != :sweeper { return }
  @game.move_board(move) catch refusal { toasts.show(wording.excuse(refusal), duration: 3s) }
}

pub fn take_back() {
  if @side_to_play == :sweeper { @game.put_boards_back() }
}

pub fn end_turn() {
  match @side_to_play {
    some(:cone) => @game.lock_tilt()
    some(:sweeper) => drop_scoop()
    none => {}
  }
}

// Acts out the preview's own waves, and then ends the round.
action drop_scoop() {
  skip if running

  outcome = @game.preview()
  @drop = :falling
  await sleep(fall_time)
  @drop = :spreading
  @shown[@game.tilt].cream += scoop_size(@game.round)
  @tints[@game.tilt] = flavor_of(@game.round).color()
  for flows in outcome.waves {
    await sleep(min(90ms, 1600ms / outcome.waves.size))
    for flow in flows { show_flow(flow) }
  }

  await sleep(200ms)
  @drop = :draining
  @shown = outcome.after
  await sleep(400ms)
  @game.drop_scoop()
  @drop = :waiting
}

fn show_flow(flow: Flow) {
  @shown[flow.from].cream -= 1
  @shown[flow.to].cream += 1
  share = 1.0 / F64(@shown[flow.to].cream)
  @tints[flow.to] = @tints[flow.to].mixed(@tints[flow.from], share)
}
